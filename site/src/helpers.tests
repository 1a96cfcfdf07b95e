// Helpers that the tests share, to make chromosomes, open the page, read it and point at it.
import json
import test_tabs { BrowserTab, css, open_blank_tab, role }
import ./analysis { analyze }
import ./chromosome { Chromosome }
import ./cousin { Comparison, Cousin, Line }
import ./family { Grandparent, Pair, Sibling }
import ./invented
import ./segment_table { Row, Table }
import ./stretch { Matches }
import ./study { Study }

pub fn make_cousin(
  name: Str,
  line: Line,
  from: Int,
  to: Int,
  comparisons: [Comparison; 3],
) -> Cousin {
  Cousin { name, line, from, to, comparisons }
}

// This sibling matches a cousin, and the others weren't compared.
pub fn just(sibling: Sibling) -> [Comparison; 3] {
  var comparisons = [Comparison.not_compared; 3]
  comparisons[Int(sibling)] = :matches
  comparisons
}

// Whether each stretch clashes.
pub fn clashes(chromosome: Chromosome) -> List<Bool> {
  analyze(chromosome).findings.map(finding => finding.is_clash())
}

// A cousin's name, the grandparent whom she's through, and where she matches Ada.
pub type Relative = (Text, Grandparent, Int, Int)

// Ada is painted Walter and Tomás all along chromosome 1, which has nothing else but these cousins.
pub fn with_cousins(relatives: [Relative]) -> Chromosome {
  var chromosome = Chromosome(249)
  chromosome.set_paint(0, :first_paternal, :fathers_father)
  chromosome.set_paint(0, :first_maternal, :mothers_father)
  for (name, source, from, to) in relatives {
    chromosome.add_cousin(make_cousin(name, :grandparent(source), from, to, just(:first)))
  }

  chromosome
}

pub fn open_with_cousins(relatives: [Relative]) -> BrowserTab {
  var study = invented.study()
  study.chromosomes[0] = with_cousins(relatives)
  open_with(study)
}

pub fn blank_family() -> Study { Study.blank().renamed(invented.study().names) }

pub fn open_with(study: Study) -> BrowserTab { open_saved_text(json.encode(study)) }

// The text is in the browser's storage in place of a study, whether or not it can be read.
pub fn open_saved_text(text: Str) -> BrowserTab {
  tab = open_blank_tab()
  tab.store(:local, "study", text)
  tab.visit("/")
  tab
}

// If there's a size, the window has it before the page loads.
pub fn open_touch_screen(size: (Int, Int)? = none) -> BrowserTab {
  tab = open_blank_tab()
  tab.add_touch_screen()
  if size is some((width, height)) { tab.resize(width, height) }
  tab.visit("/")
  tab
}

// Opens a family that has nothing but this chromosome, whose number is counted from 1.
pub fn open_at(number: Int, chromosome: Chromosome) -> BrowserTab {
  var study = blank_family()
  study.chromosomes[number - 1] = chromosome
  tab = open_with(study)
  tab.type(role(:field, "Chromosome"), "Chromosome {number}")
  tab
}

pub fn saved(tab: BrowserTab) -> Study {
  json.try_decode<Study>(tab.stored(:local, "study") else "") else panic("no study is saved")
}

pub fn enter_matches(edit chromosome: Chromosome, from: Int, to: Int, matches: Matches) {
  for pair in Pair.all { chromosome.enter_match(pair, matches[Int(pair)], from, to) }
}

// Chromosome 21, with matches that fit and that change at just this position.
pub fn changing_at(position: Int) -> Chromosome {
  var chromosome = Chromosome(48)
  enter_matches(edit chromosome, 0, position, [:one, :one, :neither])
  enter_matches(edit chromosome, position, 48, [:both, :one, :one])
  chromosome
}

// A table with these segments, in Mb, on one chromosome. Those are counted from 1 here.
pub fn table_on(number: Int, segments: [(Int, Int)]) -> Table {
  Table { rows: segments.map(((from, to)) => Row { chromosome: number - 1, from, to }) }
}

// Each stretch's positions and three matches, such as "14–26 both one one". A blank is a dash.
pub fn stretch_texts(chromosome: Chromosome) -> List<Text> {
  chromosome.stretches.map(it => {
    "{it.from}–{it.to} {it.matches.map(level => Text(level?.name else "-")).join(" ")}"
  })
}

// What each cell of a lane tells a screen reader, without its positions.
pub fn lane(tab: BrowserTab, name: Str) -> List<Text> {
  cell_labels(tab, name).map(label => Text(label.cut_text(": ").1 else ""))
}

// The positions of the stretches, such as "0–28 Mb".
pub fn spans(tab: BrowserTab) -> List<Text> {
  cell_labels(tab, "checks").map(label => Text(label.cut(':').0))
}

fn cell_labels(tab: BrowserTab, name: Str) -> List<Text> {
  List.filled_by(tab.count(css("#lane-{name} .cell")), i => {
    tab.name_of(css("#lane-{name} .cell:nth-child({i + 1})"))
  })
}

pub fn hints(tab: BrowserTab) -> List<Text> { tab.texts(css(".hint p")) }

pub fn pick_tool(tab: BrowserTab, name: Str) { tab.click(css(".tool", text: name)) }

// Stretches are counted from 1 here, as they are on the page.
pub fn cell(lane_name: Str, stretch: Int) -> Text {
  css("#lane-{lane_name} .cell:nth-child({stretch})")
}

// Points at the first lane of chromosome 1.
pub fn point_at_position(tab: BrowserTab, megabases: F64) {
  track = css("#lane-first_second")
  tab.point_at(track, tab.bounding_box(track).width * megabases / 249.0, 5.0)
}

pub fn choose_for_chromosome(tab: BrowserTab, item: Str) {
  tab.click("Whole chromosome")
  tab.click(item)
}

pub fn click_outside_dialog(tab: BrowserTab) {
  tab.point_at(css("dialog"), -50.0, 20.0)
  tab.pointer_down()
  tab.pointer_up()
}
