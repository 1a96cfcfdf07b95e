// Compares bringing in tables with a slow, plain model, which follows README.md's words and shares
// no code with the page.
import random
import ./cousin { Comparison, Cousin }
import ./family { Grandparent, Match, Pair, Strand }
import ./helpers { make_cousin, stretch_texts, table_on }
import ./segment_table { Row }

// The rows are on chromosome 21 or 22, and the model is asked about the first.
const index = 20
const length = 48

type Triple = [Match?; 3]

fn has(given: Table, position: Int) -> Bool {
  given.rows.any(row => row.chromosome == index and row.from <= position < row.to)
}

// On each side, all three siblings have one grandparent, or else just two of them do. So a side
// adds a copy to every pair, or to just one.
fn is_possible(triple: Triple) -> Bool {
  sides = [[1, 1, 1], [1, 0, 0], [0, 1, 0], [0, 0, 1]]
  triple == [none; 3] or sides.any(father => sides.any(mother => {
    [0, 1, 2].all(pair => triple[pair]?.copies == father[pair] + mother[pair])
  }))
}

fn said_at(tables: SiblingTables, position: Int) -> Triple {
  var triple: Triple = [none; 3]
  if not (tables.half + tables.full).any(given => has(given, position)) { return triple }
  for pair in 0..3 {
    triple[pair] = :neither
    if has(tables.half[pair], position) { triple[pair] = :one }
    if has(tables.full[pair], position) { triple[pair] = :both }
  }

  triple
}

fn model_matches(tables: SiblingTables, slack: Int) -> List<Triple> {
  said = List.filled_by(length, position => said_at(tables, position))
  var entered = copy said, run = List<Int>()
  for position in 0..=length {
    if position < length and not is_possible(said[position]) {
      run.push(position)
      continue
    }

    if 0 < run.size <= slack {
      left_count = if run[0] == 0 {
        0
      } else if position == length {
        run.size
      } else {
        run.size - run.size / 2
      }

      for i, inside in run {
        entered[inside] = said[if i < left_count { run[0] - 1 } else { position }]
      }
    }

    run.clear()
  }

  entered
}

// This looks outward from an end, and first in the direction that would shorten its segment.
fn model_end(end: Int, inward: Int, matches: [Triple], slack: Int) -> Int {
  for distance in 0..=slack {
    for place in [end + inward * distance, end - inward * distance] {
      if 0 < place < length and matches[place - 1] != matches[place] { return place }
    }
  }

  end
}

fn model_pieces(kay: CousinTables, matches: [Triple], slack: Int) -> List<Cousin> {
  var said = List.filled(length, [Comparison.not_compared; 3])
  for sibling, compared in kay.tables {
    given = compared else continue
    for edit comparisons in said { comparisons[sibling] = :differs }
    for from in 0..length {
      if not has(given, from) or has(given, from - 1) { continue }
      var to = from
      while has(given, to) { to += 1 }
      for position in model_end(from, 1, matches, slack)..model_end(to, -1, matches, slack) {
        said[position][sibling] = :matches
      }
    }
  }

  var pieces = List<Cousin>()
  for position, comparisons in said {
    if not comparisons.has(:matches) { continue }
    goes_on = position > 0 and said[position - 1] == comparisons
    from = if goes_on { pieces.remove(pieces.size - 1).from } else { position }
    pieces.push(Cousin { name: kay.name, line: kay.line, from, to: position + 1, comparisons })
  }

  pieces.filter(piece => model_support(kay, piece) > slack)
}

// The piece's megabases at which no table, as it was given, goes against it.
fn model_support(kay: CousinTables, piece: Cousin) -> Int {
  var megabases = 0
  for position in piece.from..piece.to {
    is_against = [0, 1, 2].any(sibling => {
      kay.tables[sibling] is some(given)
        and has(given, position) != (piece.comparisons[sibling] == :matches)
    })

    if not is_against { megabases += 1 }
  }

  megabases
}

// The rows' ends are near a few places, so that they often disagree by just a little.
fn made_up_table(edit rng: random.Rng, places: [Int], most_rows: Int) -> Table {
  var rows = List<Row>()
  for _ in 0..rng.below(most_rows + 1) {
    var ends = List<Int>()
    for _ in 0..2 {
      ends.push((places[rng.below(places.size)] + rng.below(5) - 2).clamp(0, length))
    }

    chromosome = if rng.chance(0.9) { index } else { index + 1 }
    rows.push(Row { chromosome, from: min(ends[0], ends[1]), to: max(ends[0], ends[1]) })
  }

  Table { rows }
}

// A study with some work in it, and tables for the siblings and for Kay.
fn made_up(seed: u32) -> (Study, SiblingTables, CousinTables) {
  var rng = random.new(seed), study = Study.blank()
  places = [0, rng.below(length), rng.below(length), rng.below(length), length]
  for _ in 0..rng.below(6) {
    edit chromosome = study.chromosomes[index + rng.below(2)]
    from = rng.below(length)
    to = from + 1 + rng.below(length - from)
    chromosome.enter_match(Pair.all[rng.below(3)], Match.all[rng.below(3)], from, to)
    chromosome.set_paint(
      chromosome.index_at(to),
      Strand.all[rng.below(6)],
      Grandparent.all[rng.below(4)],
    )
    name = if rng.chance(0.5) { "Kay" } else { "Ruth" }
    if rng.chance(0.6) {
      chromosome.add_cousin(make_cousin(name, :side(:maternal), from, to, [:matches; 3]))
    }
  }

  var half = List<Table>(), full = List<Table>(), tables = List<Table?>()
  for _ in 0..3 {
    half.push(made_up_table(edit rng, places, 4))
    full.push(made_up_table(edit rng, places, 1))
    tables.push(if rng.chance(0.8) { made_up_table(edit rng, places, 3) } else { none })
  }

  (
    study,
    SiblingTables { half, full },
    CousinTables { name: "Kay", line: :side(:paternal), tables },
  )
}

// The matches and the paint at each megabase.
fn spots(chromosome: Chromosome) -> List<(Triple, [Grandparent?; 6])> {
  chromosome.stretches.flat_map(it => List.filled(it.to - it.from, (it.matches, it.paint)))
}

fn expect_the_rest(before: Study, after: Study, tables: [Table]) {
  for i, chromosome in after.chromosomes {
    if not tables.any(it => it.rows.any(row => row.chromosome == i)) {
      expect chromosome == before.chromosomes[i]
      continue
    }

    now = spots(chromosome)
    expect now.map(it => it.1) == spots(before.chromosomes[i]).map(it => it.1)
    for at in 1..now.size {
      is_marked =
        now[at - 1] != now[at] or chromosome.cousins.any(it => it.from == at or it.to == at)
      expect chromosome.stretches.any(it => it.from == at) == is_marked
    }
  }
}

fn reordered(given: Table) -> Table { Table { rows: given.rows.reversed() } }

test "the siblings' matches are the model's, in any order, and just once" (
  seed: u32,
  slack: Slack,
) {
  set_time_limit(120s)
  (before, siblings, _) = made_up(seed)
  intake = Intake { source: :siblings(siblings), slack }
  after = intake.applied(before)
  expect_the_rest(before, after, siblings.half + siblings.full)
  expect after.chromosomes[index].cousins == before.chromosomes[index].cousins
  if intake.has_row_on(index) {
    expect spots(after.chromosomes[index]).map(it => it.0) == model_matches(siblings, slack)
  }

  backward = SiblingTables {
    half: siblings.half.map(reordered),
    full: siblings.full.map(reordered),
  }

  expect Intake { source: :siblings(backward), slack }.applied(before) == after
  expect intake.applied(after) == after
}

test "a cousin's segments are the model's, in any order, and just once" (seed: u32, slack: Slack) {
  set_time_limit(120s)
  (start, siblings, kay) = made_up(seed)
  before = Intake { source: :siblings(siblings), slack: 3 }.applied(start)
  intake = Intake { source: :cousin(kay), slack }
  var after = intake.applied(before)
  expect_the_rest(before, after, kay.tables.filter_map(it => it))

  (was, now) = (before.chromosomes[index], after.chromosomes[index])
  matches = spots(was).map(it => it.0)
  expect spots(now).map(it => it.0) == matches
  expect now.cousins.filter(it => it.name != "Kay") == was.cousins.filter(it => it.name != "Kay")
  if intake.has_row_on(index) {
    expect now.cousins.filter(it => it.name == "Kay") == model_pieces(kay, matches, slack)
  }

  backward = CousinTables { ..kay, tables: kay.tables.map(given => given.map(reordered)) }
  expect Intake { source: :cousin(backward), slack }.applied(before) == after

  // Another cousin who has been added since doesn't give the same tables anything to change.
  lee = make_cousin("Lee", kay.line, 5, 9, [:matches; 3])
  after.chromosomes[index].add_cousin(lee)
  expect intake.applied(after) == after
}

test "a row that covers nothing once it's rounded is used, and its chromosome is replaced" {
  var study = Study.blank()
  study.chromosomes[index].enter_match(:first_second, :both, 5, 9)
  empty = table_on(21, [])
  tables = SiblingTables {
    half: [table_on(21, [(7, 7)]), empty, empty],
    full: [empty, empty, empty],
  }

  intake = Intake { source: :siblings(tables), slack: 3 }
  expect intake.preview(study)
    == Preview { used: 1, skipped: 0, outcomes: [Outcome { chromosome: 21, clashes: 0 }] }
  expect stretch_texts(intake.applied(study).chromosomes[index]) == ["0–48 - - -"]
}

test "the preview counts the clashes that paint and cousins would make too" {
  var study = Study.blank()
  study.chromosomes[index].split(20)
  study.chromosomes[index].set_paint(0, :first_paternal, :fathers_father)
  study.chromosomes[index].set_paint(1, :first_paternal, :fathers_mother)
  tables: List<Table?> = [
    Table { ..table_on(21, [(10, 30)]), skipped: 2 },
    table_on(3, [(0, 50)]),
    none,
  ]
  kay = CousinTables { name: "Kay", line: :side(:paternal), tables }
  outcomes: List<Outcome> = [
    Outcome { chromosome: 3, clashes: 0 },
    Outcome { chromosome: 21, clashes: 2 },
  ]
  expect Intake { source: :cousin(kay), slack: 3 }.preview(study)
    == Preview { used: 2, skipped: 2, outcomes }
}
