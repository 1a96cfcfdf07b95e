import ./analysis { analyze }
import ./helpers { changing_at, make_cousin, table_on }

// The matches change at 14, 26 and 38 Mb.
fn measured() -> Chromosome {
  var chromosome = Chromosome(48)
  chromosome.enter_match(:first_second, :one, 14, 48)
  chromosome.enter_match(:first_third, :one, 26, 38)
  chromosome
}

fn kay(segments: [List<(Int, Int)>?]) -> CousinTables {
  tables = segments.map(given => given.map(it => table_on(21, it)))
  CousinTables { name: "Kay", line: :side(:paternal), tables }
}

fn listed(chromosome: Chromosome) -> List<Text> {
  chromosome.cousins.map(it => {
    "{it.name} {it.from}–{it.to} {it.comparisons.map(said => Text(said.name)).join(" ")}"
  })
}

fn spans_for(segments: List<(Int, Int)>, slack: Slack) -> List<(Int, Int)> {
  kay([segments, none, none]).applied(measured(), 20, slack).cousins.map(it => (it.from, it.to))
}

test "segments move to where the matches change, and are cut where who matches does" {
  expect listed(kay([[(15, 37)], [(16, 25)], none]).applied(measured(), 20, 3))
    == ["Kay 14–26 matches matches not_compared", "Kay 26–38 matches differs not_compared"]
}

test "pieces no longer than the slack are dropped, with their boundaries" {
  tables = kay([[(10, 30)], [(11, 32)], []])
  fine = tables.applied(Chromosome(48), 20, 0)
  expect listed(fine) == [
    "Kay 10–11 matches differs differs",
    "Kay 11–30 matches matches differs",
    "Kay 30–32 differs matches differs",
  ]
  expect listed(tables.applied(fine, 20, 1)) == listed(fine)[1..]
  expect listed(tables.applied(fine, 20, 2)) == listed(fine)[1..2]
  expect tables.applied(fine, 20, 2).stretches.map(it => it.from) == [0, 11, 30]
}

test "segments that a dropped piece parts stay untied" {
  var parted = kay([[(10, 40)], [(24, 26)], none]).applied(Chromosome(48), 20, 3)
  expect parted.cousins.map(it => (it.from, it.to)) == [(10, 24), (26, 40)]
  parted.set_paint(parted.index_at(10), :first_paternal, :fathers_father)
  parted.set_paint(parted.index_at(26), :first_paternal, :fathers_mother)
  expect analyze(parted).clash_count() == 0
}

test "of two places as near, an end takes the one that shortens the segment" {
  expect spans_for([(32, 46)], 6) == [(38, 46)]
  expect spans_for([(2, 20)], 6) == [(2, 14)]
  expect spans_for([(32, 46)], 5) == [(32, 46)]
}

test "rows that meet are one segment before its ends move, and one that's left empty goes" {
  expect spans_for([(20, 33), (5, 20)], 6) == [(5, 38)]
  expect spans_for([(5, 25), (27, 44)], 3) == [(5, 44)]
  expect spans_for([(23, 29), (32, 32)], 3).is_empty()
}

test "an end doesn't move to a boundary that only paint or a cousin makes" {
  var chromosome = Chromosome(48)
  chromosome.split(10)
  chromosome.set_paint(0, :first_paternal, :fathers_father)
  lee = make_cousin("Lee", :side(:paternal), 30, 40, [:matches; 3])
  chromosome.add_cousin(lee)
  expect listed(kay([[(11, 29)], [], []]).applied(chromosome, 20, 3))[1]
    == "Kay 11–29 matches differs differs"
}

test "only that name's segments are replaced, whatever their relation, and keep their place" {
  var chromosome = measured()
  for name in ["Ruth", "Kay", "kay", "Kay"] {
    line = Line.grandparent(:mothers_mother)
    chromosome.add_cousin(make_cousin(name, line, 1, 9, [:matches; 3]))
  }

  after = kay([[(15, 37)], none, none]).applied(chromosome, 20, 3)
  expect after.cousins.map(it => "{it.name} {it.from}") == ["Ruth 1", "Kay 14", "kay 1"]
  emptied = kay([[(4, 5)], none, none]).applied(after, 20, 3)
  expect emptied.cousins.map(it => it.name) == ["Ruth", "kay"]
}

test "a piece is dropped if moved ends are all that make it longer than the slack" {
  both = "Kay 23–48 matches matches not_compared"
  for bens_start in [19, 17] {
    expect listed(kay([[(20, 48)], [(bens_start, 48)], none]).applied(changing_at(23), 20, 3))
      == [both]
  }

  expect listed(kay([[(20, 48)], [(21, 48)], none]).applied(changing_at(17), 20, 3))
    == ["Kay 21–48 matches matches not_compared"]
  expect listed(kay([[(26, 29)], none, none]).applied(changing_at(23), 20, 3)).is_empty()
}

test "a piece that the tables bear out for more than the slack is kept whole" {
  expect listed(kay([[(20, 48)], [(16, 48)], none]).applied(changing_at(23), 20, 3))
    == ["Kay 16–23 differs matches not_compared", "Kay 23–48 matches matches not_compared"]
  expect listed(kay([[(20, 48)], [(19, 48)], none]).applied(changing_at(23), 20, 0))
    == ["Kay 19–20 differs matches not_compared", "Kay 20–48 matches matches not_compared"]
  expect listed(kay([[(26, 30)], none, none]).applied(changing_at(23), 20, 3))
    == ["Kay 23–30 matches not_compared not_compared"]
}
