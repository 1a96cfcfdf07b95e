import ./family { Match }
import ./helpers { clashes, just, make_cousin }

// Each stretch is 10 Mb long, and has the matches of the three pairs.
fn with_matches(stretches: [[Match; 3]]) -> Chromosome {
  var chromosome = Chromosome(10 * stretches.size)
  for i, levels in stretches {
    for pair in Pair.all {
      chromosome.enter_match(pair, levels[Int(pair)], 10 * i, 10 * i + 10)
    }
  }

  chromosome
}

fn bases(finding: Finding) -> List<Basis?> { finding.marks.map(mark => mark?.basis) }

test "colors are forced within a stretch, and only likely in the next" {
  var chromosome = with_matches([[:both, :both, :both], [:one, :one, :both]])
  chromosome.set_paint(0, :first_paternal, :fathers_mother)
  analysis = analyze(chromosome)
  expect analysis.switches == 1
  expect analysis.findings.map(it => it.ways) == [2, 8]
  expect bases(analysis.findings[0]) == [:painted, :guessed, :forced, :guessed, :forced, :guessed]

  // The first sibling switched, but it could have been on either copy.
  expect bases(analysis.findings[1]) == [:guessed, :guessed, :likely, :guessed, :likely, :guessed]
  expect analysis.findings[1].mark(:third_paternal)?.color == :fathers_mother
}

test "a stretch that clashes keeps its paint, forces nothing and doesn't sway its neighbors" {
  var chromosome = with_matches([[:both, :both, :both], [:both, :both, :both]])
  chromosome.set_paint(0, :first_paternal, :fathers_mother)
  chromosome.set_paint(0, :second_paternal, :fathers_father)
  analysis = analyze(chromosome)
  expect clashes(chromosome) == [true, false]
  expect bases(analysis.findings[0]) == [:painted, none, :painted, none, none, none]
  expect bases(analysis.findings[1]).all(basis => basis == :guessed)
  expect analysis.switches == 0
}

test "a cousin forces colors only within the segment" {
  var chromosome = Chromosome(30)
  chromosome.add_cousin(make_cousin("Ruth", :grandparent(:fathers_father), 10, 20, just(:first)))
  expect analyze(chromosome).findings.map(it => it.mark(:first_paternal)?.basis)
    == [:likely, :forced, :likely]
}

// Kay matches only the first sibling, over all but the last of four stretches.
fn with_kay() -> Chromosome {
  var chromosome = Chromosome(40)
  for position in [10, 20] { chromosome.split(position) }
  chromosome.add_cousin(make_cousin("Kay", :side(:paternal), 0, 30, [:matches, :differs, :differs]))
  chromosome.set_paint(0, :first_paternal, :fathers_father)
  chromosome
}

test "a cousin who's known only by side forces a color all along her segment, and no further" {
  marks = analyze(with_kay()).findings.map(it => it.mark(:second_paternal))
  expect marks.map(mark => mark?.basis) == [:forced, :forced, :forced, :likely]
  expect marks.all(mark => mark?.color == :fathers_mother)
}

test "a cousin's segment can't come through both of a side's grandparents" {
  var chromosome = with_kay()
  chromosome.set_paint(3, :first_paternal, :fathers_mother)
  expect clashes(chromosome) == [false, false, false, false]
  chromosome.set_paint(2, :first_paternal, :fathers_mother)
  expect clashes(chromosome) == [true, true, true, false]
}

test "matches alone can clash with a cousin's segment" {
  var chromosome = with_matches([[:both, :both, :both], [:neither, :neither, :both]])
  chromosome.add_cousin(make_cousin("Kay", :side(:paternal), 0, 20, just(:first)))
  expect clashes(chromosome) == [false, false]
  chromosome.add_cousin(make_cousin("Kay", :side(:paternal), 0, 20, just(:second)))
  expect clashes(chromosome) == [true, true]
}

test "a stretch that clashes by itself doesn't sway the rest of a cousin's segment" {
  var chromosome = with_kay()
  chromosome.set_match(1, :first_second, :both)
  expect clashes(chromosome) == [false, true, false, false]
  expect analyze(chromosome).findings[2].mark(:first_paternal)?.basis == :likely
}

// The first sibling is painted with one grandparent up to 10 Mb, and with the other from there on.
fn clashes_beside(right: Cousin) -> List<Bool> {
  var chromosome = Chromosome(20)
  left = make_cousin("Kay", :side(:paternal), 0, 10, [:matches, :differs, :not_compared])
  for cousin in [left, right] { chromosome.add_cousin(cousin) }
  for i, stretch in copy chromosome.stretches {
    color = if stretch.from < 10 { Grandparent.fathers_father } else { :fathers_mother }
    chromosome.set_paint(i, :first_paternal, color)
  }

  clashes(chromosome)
}

test "two segments are tied if they meet, and share a name, a side and a sibling who matches" {
  right = make_cousin("Kay", :side(:paternal), 10, 20, [:matches, :matches, :not_compared])
  expect clashes_beside(right) == [true, true]
  for untied in [
    Cousin { ..right, from: 11 },
    Cousin { ..right, name: "Lee" },
    Cousin { ..right, line: :side(:maternal) },
    Cousin { ..right, line: :grandparent(:fathers_mother) },
    Cousin { ..right, comparisons: just(:second) },
  ] {
    expect not clashes_beside(untied).has(true)
  }
}
