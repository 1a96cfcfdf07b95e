import ./helpers { make_cousin }

fn starts(chromosome: Chromosome) -> List<Int> { chromosome.stretches.map(it => it.from) }

test "a copy takes no paint from the other side" {
  var chromosome = Chromosome(100)
  chromosome.set_paint(0, :first_maternal, :mothers_father)
  chromosome.set_paint(0, :first_maternal, :fathers_father)
  expect chromosome.stretches[0].paint_on(:first_maternal) == :mothers_father
}

test "a split keeps the paint on both halves, and does nothing at a boundary or off the end" {
  var chromosome = Chromosome(100)
  chromosome.set_paint(0, :third_paternal, :fathers_mother)
  for position in [40, 40, 0, 100, -5, 170] { chromosome.split(position) }
  expect starts(chromosome) == [0, 40]
  expect chromosome.stretches.all(it => it.paint_on(:third_paternal) == :fathers_mother)
  expect [-1, 39, 40, 100].map(position => chromosome.index_at(position)) == [0, 0, 1, 1]
}

test "a later match replaces just the part of an earlier one that it covers" {
  var chromosome = Chromosome(100)
  chromosome.enter_match(:first_third, :one, 10, 80)
  chromosome.enter_match(:first_third, :both, 30, 50)
  expect starts(chromosome) == [0, 10, 30, 50, 80]
  expect chromosome.stretches.map(it => it.match_for(:first_third))
    == [none, :one, :both, :one, none]
}

test "a boundary stops short of its neighbors" {
  var chromosome = Chromosome(100)
  chromosome.enter_match(:first_third, :one, 30, 60)
  chromosome.move_boundary(1, 90)
  expect starts(chromosome) == [0, 59, 60]
  chromosome.move_boundary(1, -4)
  expect starts(chromosome) == [0, 1, 60]
}

test "joining two stretches keeps only what they agree on" {
  var chromosome = Chromosome(100)
  chromosome.set_match(0, :first_second, :both)
  chromosome.set_paint(0, :first_paternal, :fathers_father)
  chromosome.enter_match(:first_third, :one, 0, 50)
  chromosome.set_paint(0, :first_maternal, :mothers_father)
  chromosome.remove_boundary(1)
  expect starts(chromosome) == [0] and chromosome.length() == 100
  expect chromosome.stretches[0].matches == [:both, none, none]
  expect chromosome.stretches[0].paint == [:fathers_father, none, none, none, none, none]
}

test "a cousin's segment holds its boundaries in place, and takes idle ones with it" {
  var chromosome = Chromosome(100)
  chromosome.enter_match(:first_second, :one, 0, 20)
  chromosome.add_cousin(make_cousin("Ruth", :side(:paternal), 20, 70, [:matches; 3]))
  chromosome.move_boundary(2, 50)
  chromosome.remove_boundary(1)
  expect starts(chromosome) == [0, 20, 70]
  chromosome.remove_cousin(0)
  expect starts(chromosome) == [0, 20]
}

test "a boundary that two cousins share stays when one is removed" {
  var chromosome = Chromosome(100)
  chromosome.add_cousin(make_cousin("Ruth", :side(:paternal), 0, 70, [:matches; 3]))
  chromosome.add_cousin(make_cousin("Ruth", :side(:paternal), 70, 100, [:matches; 3]))
  chromosome.remove_cousin(0)
  expect starts(chromosome) == [0, 70]
}
