import ./family { Grandparent }
import ./helpers { clashes, enter_matches, just, make_cousin }

// The first sibling's paternal copy has these colors, in stretches of 5 Mb.
fn painted_with(colors: [Grandparent?]) -> Chromosome {
  var chromosome = Chromosome(5 * colors.size)
  for i in 1..colors.size { chromosome.split(5 * i) }
  for i, color in colors { chromosome.set_paint(i, :first_paternal, color) }
  chromosome
}

fn make_clash(edit chromosome: Chromosome, from: Int, to: Int) {
  enter_matches(edit chromosome, from, to, [:one, :one, :one])
}

fn paternal_paint(chromosome: Chromosome) -> List<Grandparent?> {
  chromosome.stretches.map(stretch => stretch.paint_on(:first_paternal))
}

const walter: Grandparent? = :fathers_father
const edith: Grandparent? = :fathers_mother

test "a painted cell in a short clash keeps its color, and the rest of its copy is painted" {
  var chromosome = painted_with([walter, edith, none, walter])
  make_clash(edit chromosome, 5, 15)
  expect paternal_paint(painted_across(chromosome, :painted)) == [walter, edith, walter, walter]
}

test "a clash that reaches either end is left alone" {
  var chromosome = painted_with([none, walter, none])
  make_clash(edit chromosome, 0, 5)
  make_clash(edit chromosome, 10, 15)
  expect painted_across(chromosome, each(Basis.all)) == chromosome
}

test "a guess counts only while guesses are shown" {
  var chromosome = painted_with([none, none, none])
  make_clash(edit chromosome, 5, 10)
  expect painted_across(chromosome, :likely) == chromosome
  guessed = painted_across(chromosome, :guessed)
  expect guessed.stretches[1].paint.map(color => color)
    == analyze(chromosome).findings[0].marks.map(mark => mark?.color)
}

// Painting over the cell would mend its own clash, and so tie the two that fit to one another.
test "a clash that's made by paint doesn't spread along a cousin's segment" {
  var chromosome = painted_with([walter, edith, walter])
  chromosome.set_paint(0, :second_paternal, :fathers_father)
  chromosome.set_paint(1, :second_paternal, :fathers_father)
  chromosome.set_paint(2, :second_paternal, :fathers_mother)
  chromosome.set_match(1, :first_second, :both)
  chromosome.add_cousin(make_cousin("Kay", :side(:paternal), 0, 15, just(:second)))
  expect clashes(chromosome) == [false, true, false]
  expect clashes(painted_across(chromosome, each(Basis.all))) == [false, true, false]
}

test "stretches that clash only through a cousin's tie are a short clash too" {
  var chromosome = painted_with([walter, none, none, walter])
  chromosome.set_paint(1, :second_paternal, :fathers_father)
  chromosome.set_paint(2, :second_paternal, :fathers_mother)
  chromosome.add_cousin(make_cousin("Kay", :side(:paternal), 5, 15, just(:second)))
  expect clashes(chromosome) == [false, true, true, false]
  expect paternal_paint(painted_across(chromosome, :painted)) == [walter, walter, walter, walter]
}
