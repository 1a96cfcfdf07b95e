import ./helpers { clashes, make_cousin, stretch_texts, table_on }

// On chromosome 21, these tables' ends disagree, so 24–27 and 37–39 Mb can't be true as they stand.
fn usual() -> SiblingTables {
  SiblingTables {
    half: [table_on(21, [(14, 48)]), table_on(21, [(14, 39)]), table_on(21, [(14, 27), (37, 48)])],
    full: [table_on(21, [(14, 24)]), table_on(21, []), table_on(21, [])],
  }
}

fn only_half(segments: [List<(Int, Int)>]) -> SiblingTables {
  SiblingTables {
    half: segments.map(it => table_on(21, it)),
    full: segments.map(_ => table_on(21, [])),
  }
}

fn brought_in(tables: SiblingTables, slack: Slack) -> List<Text> {
  stretch_texts(tables.applied(Chromosome(48), 20, slack))
}

test "a short run that can't be true is shared out, and its odd megabase goes left" {
  expect brought_in(usual(), 3)
    == ["0–14 - - -", "14–26 both one one", "26–38 one one neither", "38–48 one neither one"]
}

test "a run that's longer than the slack stays, and clashes" {
  chromosome = usual().applied(Chromosome(48), 20, 2)
  expect stretch_texts(chromosome)[1..4]
    == ["14–24 both one one", "24–27 one one one", "27–38 one one neither"]
  expect clashes(chromosome) == [false, false, true, false, false]
}

test "a run takes a blank neighbor, and at an end of the chromosome its only one" {
  expect brought_in(only_half([[(16, 48)], [(17, 45)], []]), 3)
    == ["0–17 - - -", "17–48 one one neither"]
  expect brought_in(only_half([[(0, 30)], [(3, 28)], []]), 3)
    == ["0–29 one one neither", "29–48 - - -"]
}

test "a run is as long as all its megabases, even if their matches differ" {
  tables = only_half([[(0, 22)], [(0, 20), (24, 48)], [(22, 48)]])
  expect brought_in(tables, 3).size == 4
  expect brought_in(tables, 4) == ["0–22 one one neither", "22–48 neither one one"]
}

test "a full segment needs no half segment under it" {
  var tables = only_half([[], [], []])
  tables.full[2] = table_on(21, [(5, 9)])
  expect brought_in(tables, 10) == ["0–5 - - -", "5–9 neither neither both", "9–48 - - -"]
}

test "the old matches and idle boundaries go, and those of paint and cousins stay" {
  var chromosome = Chromosome(48)
  chromosome.enter_match(:first_second, :both, 3, 44)
  for position in [20, 30] { chromosome.split(position) }
  chromosome.set_paint(2, :first_paternal, :fathers_father)
  ruth = make_cousin("Ruth", :side(:maternal), 5, 40, [:matches; 3])
  chromosome.add_cousin(ruth)

  after = usual().applied(chromosome, 20, 3)
  expect after.stretches.map(it => it.from) == [0, 5, 14, 20, 26, 30, 38, 40]
  expect after.stretches.filter(it => it.paint_on(:first_paternal) is not none).map(it => it.from)
    == [20, 26]
  expect after.cousins == [ruth] and usual().applied(after, 20, 3) == after
}
