import test_tabs { BrowserTab, css, open_tab, role }
import ./family { Grandparent, Strand }
import ./helpers {
  blank_family, cell, choose_for_chromosome, enter_matches, hints, lane, open_at, open_with,
  pick_tool, saved, spans,
}

with test_tabs

test "only the colors that are shown are kept as paint" {
  tab = open_tab("/")
  tab.click("Forced")
  choose_for_chromosome(tab, "Keep the filled-in colors as paint")
  expect tab.count(css(".copies .painted")) == 7 + 14
  expect lane(tab, "second_paternal")[2..6] == ["Walter, painted", "open", "open", "Edith, painted"]
}

test "clearing the paint keeps the matches, and clearing everything asks for some" {
  tab = open_tab("/")
  choose_for_chromosome(tab, "Clear the paint")
  expect tab.count(css(".copies .painted")) == 0 and lane(tab, "first_second")[1] == "both copies"
  choose_for_chromosome(tab, "Clear paint, matches and cousins")
  expect tab.texts(css("#summary")) == ["1 stretch · no switch needed"]
  expect hints(tab)[0].starts_with("Some matches aren't entered yet.")
  expect tab.count(css(".copies .open")) == 6
}

// The rest are about this item.
const item = "Paint across short clashes"

fn paint_ada(edit chromosome: Chromosome, position: Int) {
  chromosome.set_paint(chromosome.index_at(position), :first_paternal, :fathers_father)
  chromosome.set_paint(chromosome.index_at(position), :first_maternal, :mothers_father)
}

fn paint_ada_and_cora(edit chromosome: Chromosome, position: Int) {
  paint_ada(edit chromosome, position)
  chromosome.set_paint(chromosome.index_at(position), :third_paternal, :fathers_father)
  chromosome.set_paint(chromosome.index_at(position), :third_maternal, :mothers_mother)
}

// It clashes at 24–27 Mb, and is only painted before that.
fn painted_on_one_side(length: Int = 48) -> Chromosome {
  var chromosome = Chromosome(length)
  enter_matches(edit chromosome, 14, 24, [:both, :one, :one])
  enter_matches(edit chromosome, 24, 27, [:one, :one, :one])
  enter_matches(edit chromosome, 27, 38, [:one, :one, :neither])
  enter_matches(edit chromosome, 38, length, [:one, :neither, :one])
  paint_ada_and_cora(edit chromosome, 14)
  chromosome
}

fn painted_on_both_sides(length: Int = 48) -> Chromosome {
  var chromosome = painted_on_one_side(length: length)
  paint_ada_and_cora(edit chromosome, 27)
  chromosome
}

// Two stretches clash, from 24 Mb to `end`.
fn with_longer_clash(end: Int) -> Chromosome {
  var chromosome = painted_on_one_side()
  enter_matches(edit chromosome, 24, 30, [:one, :one, :one])
  enter_matches(edit chromosome, 30, end, [:both, :both, :one])
  chromosome.remove_idle_boundaries()
  paint_ada_and_cora(edit chromosome, end)
  chromosome
}

fn open_filled(chromosome: Chromosome, fill: Str) -> BrowserTab {
  tab = open_at(21, chromosome)
  tab.click(role(:button, fill))
  tab
}

// Each cell that the board shows as painted, such as "24–27 Mb first_paternal Walter".
fn painted_cells(tab: BrowserTab) -> List<Text> {
  var cells = List<Text>()
  lanes = Strand.all.map(strand => lane(tab, strand.name))
  for i, span in spans(tab) {
    for strand in Strand.all {
      name = lanes[Int(strand)][i].strip_suffix(", painted") else continue
      cells.push("{span} {strand.name} {name}")
    }
  }

  cells
}

// Chooses the item, and gives the cells that it painted.
fn paint_across(tab: BrowserTab) -> List<Text> {
  before = painted_cells(tab)
  choose_for_chromosome(tab, item)
  after = painted_cells(tab)
  expect before.all(it => after.has(it))
  after.filter(it => not before.has(it))
}

fn is_offered(tab: BrowserTab) -> Bool {
  tab.click("Whole chromosome")
  is_disabled = tab.is_disabled(item)
  tab.press("escape")
  not is_disabled
}

fn five_cells(span: Str) -> List<Text> {
  [
    "{span} Mb first_paternal Walter",
    "{span} Mb first_maternal Tomás",
    "{span} Mb second_maternal Tomás",
    "{span} Mb third_paternal Walter",
    "{span} Mb third_maternal Inés",
  ]
}

test "painted and forced colors are painted across a short clash, and one Undo takes them back" {
  set_time_limit(120s)
  tab = open_filled(painted_on_both_sides(), "Forced")
  expect lane(tab, "second_paternal")[1..4] == ["Walter, forced", "open", "Edith, forced"]
  expect paint_across(tab) == five_cells("24–27")
  expect lane(tab, "checks") == ["fits", "fits", "clashes", "fits", "fits"] and not is_offered(tab)
  tab.click("Undo")
  expect saved(tab).chromosomes[20] == painted_on_both_sides() and tab.is_disabled("Undo")
  expect is_offered(tab)
}

test "with nothing filled in, only paint is carried across" {
  set_time_limit(120s)
  expect paint_across(open_filled(painted_on_both_sides(), "Nothing")) == [
    "24–27 Mb first_paternal Walter",
    "24–27 Mb first_maternal Tomás",
    "24–27 Mb third_paternal Walter",
    "24–27 Mb third_maternal Inés",
  ]
}

test "likely colors count once they're shown, and aren't painted themselves" {
  set_time_limit(120s)
  tab = open_filled(painted_on_one_side(), "Forced")
  expect not is_offered(tab)
  tab.click(role(:button, "Likely"))
  expect paint_across(tab) == five_cells("24–27")
}

test "a run of clashes that's 10 Mb long in all is short" {
  set_time_limit(120s)
  tab = open_filled(with_longer_clash(34), "Forced")
  expect paint_across(tab) == five_cells("24–30") + five_cells("30–34")
}

test "a run of clashes that's 11 Mb long in all isn't short" {
  set_time_limit(120s)
  tab = open_filled(with_longer_clash(35), "Forced")
  expect spans(tab)[2..5] == ["24–30 Mb", "30–35 Mb", "35–38 Mb"] and not is_offered(tab)
}

test "every short clash is done at once, but not a clash at the end" {
  set_time_limit(120s)
  var chromosome = painted_on_both_sides()
  enter_matches(edit chromosome, 38, 40, [:one, :one, :one])
  enter_matches(edit chromosome, 45, 48, [:one, :one, :one])
  paint_ada(edit chromosome, 40)
  tab = open_filled(chromosome, "Forced")
  expect paint_across(tab)
    == five_cells("24–27") + [
      "38–40 Mb first_paternal Walter",
      "38–40 Mb first_maternal Tomás",
      "38–40 Mb third_maternal Inés",
    ]

  tab.click("Undo")
  expect saved(tab).chromosomes[20] == chromosome and tab.is_disabled("Undo")
}

test "only the open chromosome is painted" {
  set_time_limit(120s)
  var study = blank_family()
  study.chromosomes[19] = painted_on_both_sides(length: 63)
  study.chromosomes[20] = painted_on_both_sides()
  tab = open_with(study)
  tab.type(role(:field, "Chromosome"), "Chromosome 21")
  expect paint_across(tab) == five_cells("24–27")
  expect saved(tab).changed_chromosomes(study) == [20]
}

test "a stroke that's still being made counts as shown" {
  set_time_limit(120s)
  tab = open_filled(painted_on_one_side(), "Nothing")
  pick_tool(tab, "Walter")
  tab.hover(cell("first_paternal", 4))
  tab.pointer_down()
  tab.press_in("Whole chromosome", "enter")
  tab.press_in(item, "enter")
  tab.pointer_up()
  expect painted_cells(tab)[4..]
    == ["24–27 Mb first_paternal Walter", "27–38 Mb first_paternal Walter"]
}

test "the longest chromosome can clash at every other megabase" {
  set_time_limit(120s)
  var chromosome = Chromosome(249)
  for at in 1..249 by 2 {
    enter_matches(edit chromosome, at, at + 1, [:one, :one, :one])
  }

  paint_ada(edit chromosome, 0)
  tab = open_at(1, chromosome)
  choose_for_chromosome(tab, item)
  expect tab.count(css(".copies .painted")) == 2 + 2 * 124
}

test "the Guide explains the item" {
  tab = open_tab("/")
  tab.click("Guide")
  expect tab.has_text(css(".help"), "{item}, in the Whole chromosome menu")
}
