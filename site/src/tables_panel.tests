import json
import test_tabs { BrowserTab, css, open_tab, role, wait }
import ./draft { Draft }
import ./helpers {
  blank_family, cell, changing_at, click_outside_dialog, lane, open_at, open_with, pick_tool, saved,
  spans, stretch_texts,
}
import ./study { Study }

with test_tabs

const titles: List<Text> = [
  "Ada and Ben's half-identical table", "Ada and Ben's fully identical table",
  "Ada and Cora's half-identical table", "Ada and Cora's fully identical table",
  "Ben and Cora's half-identical table", "Ben and Cora's fully identical table",
]

const headings = "Chr,Start,End"

fn open_blank() -> BrowserTab { open_with(blank_family()) }

// The segments are given in Mb, and written in base pairs.
fn rows(number: Int, segments: [(Int, Int)]) -> Text {
  written = segments.map(((from, to)) => "\n{number},{from * 1_000_000},{to * 1_000_000}")
  "{headings}{written.join("")}"
}

// The siblings' tables for chromosome 21, in several companies' formats and the order of `titles`.
// Their ends disagree, so 24–27 and 37–39 Mb can't be true as they stand.
fn first_tables() -> List<Text> {
  half = """
    Chr|B37 Start Pos'n|B37 End Pos'n|Centimorgans (cM)|SNPs
    21|14,410,000|48,090,000|62.1|9,870
    X|2,700,000|60,000,000|88.0|7,004
    """
  full = """
    Name,Match Name,Chromosome,Start Location,End Location,Start RSID,End RSID
    Ada,"Hale, Ben",21,"14,410,000",24499999,rs1,rs2
    """
  [
    half.replace("|", "\t"),
    full,
    rows(21, [(14, 39)]),
    headings,
    rows(21, [(14, 27), (37, 48)]),
    headings,
  ]
}

const first_stretches: List<Text> = [
  "0–14 - - -",
  "14–26 both one one",
  "26–38 one one neither",
  "38–48 one neither one",
]

const slack_field = "Slack (0 to 10 Mb)"

fn preview_siblings(tab: BrowserTab, texts: [Text], slack: Int? = none) {
  tab.click("The siblings' tables")
  for i, text in texts { tab.paste(titles[i], text) }
  if slack is some(given) { tab.type(slack_field, "{given}") }
  tab.click("Preview")
}

fn bring_siblings(tab: BrowserTab, texts: [Text], slack: Int? = none) {
  preview_siblings(tab, texts, slack: slack)
  tab.click("Accept")
}

// The counts of rows, and then each chromosome and its clashes.
fn previewed(tab: BrowserTab) -> List<Text> { tab.texts(css(".preview :is(h3, td)")) }

fn clashing_spans(tab: BrowserTab) -> List<Text> {
  var found = List<Text>()
  places = spans(tab)
  for i, check in lane(tab, "checks") {
    if check == "clashes" { found.push(places[i]) }
  }

  found
}

test "the siblings' tables are previewed, and change nothing until they're accepted" {
  set_time_limit(120s)
  tab = open_blank()
  preview_siblings(tab, first_tables())
  expect previewed(tab) == ["5 rows used, and 1 skipped", "21", "none"]
  expect tab.value(slack_field) == "3" and tab.is_focused(css("#preview-title"))
  expect saved(tab) == blank_family()
  tab.click("Accept")
  expect tab.count(css("dialog")) == 0 and tab.is_focused("The siblings' tables")
  expect spans(tab) == ["0–14 Mb", "14–26 Mb", "26–38 Mb", "38–48 Mb"]
    and clashing_spans(tab).is_empty()
  expect stretch_texts(saved(tab).chromosomes[20]) == first_stretches
  expect saved(tab).changed_chromosomes(blank_family()) == [20]
}

test "with a slack of 2, one run is too long, and clashes as the preview said" {
  set_time_limit(120s)
  tab = open_blank()
  preview_siblings(tab, first_tables(), slack: 2)
  expect previewed(tab)[1..] == ["21", "1"]
  tab.click("Accept")
  expect saved(tab).chromosomes[20].stretches.map(it => it.from) == [0, 14, 24, 27, 38]
  expect stretch_texts(saved(tab).chromosomes[20])[2] == "24–27 one one one"
  expect clashing_spans(tab) == ["24–27 Mb"]
}

test "bringing tables in again with more slack mends the clashes, and keeps the paint" {
  set_time_limit(120s)
  var painted = blank_family()
  for position in [20, 30] { painted.chromosomes[20].split(position) }
  painted.chromosomes[20].set_paint(1, :first_paternal, :fathers_father)
  tab = open_with(painted)

  bring_siblings(tab, first_tables(), slack: 0)
  expect clashing_spans(tab) == ["24–27 Mb", "37–39 Mb"]
  bring_siblings(tab, first_tables(), slack: 3)
  stretches = saved(tab).chromosomes[20].stretches
  expect stretches.map(it => it.from) == [0, 14, 20, 26, 30, 38] and clashing_spans(tab).is_empty()
  expect stretches.map(it => it.paint.filter_map(color => color))
    == [[], [], [:fathers_father], [:fathers_father], [], []]

  // The same tables once more leave nothing more to undo.
  bring_siblings(tab, first_tables())
  tab.click("Undo")
  expect clashing_spans(tab) == ["24–27 Mb", "37–39 Mb"]
}

test "only the chromosomes that have a row change" {
  set_time_limit(120s)
  tab = open_blank()
  bring_siblings(tab, first_tables())
  bring_siblings(tab, [
    rows(22, [(16, 51)]),
    headings,
    rows(22, [(17, 49)]),
    headings,
    headings,
    headings,
  ])
  expect stretch_texts(saved(tab).chromosomes[21]) == ["0–17 - - -", "17–51 one one neither"]
  expect stretch_texts(saved(tab).chromosomes[20]) == first_stretches
  expect spans(tab) == ["0–17 Mb", "17–51 Mb"]
}

test "a bad row refuses everything, by its table and line, and the text stays to be mended" {
  set_time_limit(120s)
  tab = open_blank()
  preview_siblings(tab, first_tables())
  refused: List<(Text, Text)> = [
    ("21,37000000,48500000", "the end, 48,500,000, is past chromosome 21, which ends at 48 Mb."),
    ("24,37000000,48000000", `there's no chromosome "24". Give 1 to 23, or X.`),
    ("21,37,48", "the end, 48, is below 10,000. Give it in base pairs."),
  ]
  for (line, problem) in refused {
    text = "{rows(21, [(14, 27)])}\n{line}"
    tab.type(titles[4], text)
    tab.click("Preview")
    expect tab.texts(role(:alert)) == ["Ben and Cora's half-identical table, line 3: {problem}"]
    expect tab.value(titles[4]) == text and tab.value(titles[0]) == first_tables()[0]
    expect tab.count("Accept") == 0 and saved(tab) == blank_family()
  }

  tab.type(titles[4], first_tables()[4])
  tab.click("Preview")
  expect tab.count(role(:alert)) == 0
  tab.click("Accept")
  expect stretch_texts(saved(tab).chromosomes[20]) == first_stretches
}

test "a table that isn't given is refused, and so is a slack that's out of range" {
  set_time_limit(120s)
  tab = open_blank()
  var texts = first_tables()
  texts[3] = ""
  preview_siblings(tab, texts, slack: 11)
  expect tab.texts(role(:alert)) == [
    "Ada and Cora's fully identical table: it's empty. Give its headings, even if it has no rows.",
  ]
  tab.type(titles[3], headings)
  tab.click("Preview")
  expect tab.texts(role(:alert)) == ["Give the slack as a whole number from 0 to 10."]
  tab.click("Cancel")
  expect saved(tab) == blank_family() and tab.is_disabled("Undo")
}

test "a click outside leaves the text and the refusal, and Escape forgets them and the slack" {
  set_time_limit(120s)
  tab = open_blank()
  preview_siblings(tab, ["Chr,Start"], slack: 5)
  refusal = "{titles[0]}, line 1: no heading has the word \"end\"."
  expect tab.texts(role(:alert)) == [refusal]
  click_outside_dialog(tab)
  expect tab.value(titles[0]) == "Chr,Start" and tab.texts(role(:alert)) == [refusal]
  tab.press("escape")
  expect tab.count(css("dialog")) == 0
  tab.click("The siblings' tables")
  expect tab.value(titles[0]) == "" and tab.value(slack_field) == "3"
  expect tab.count(role(:alert)) == 0
}

test "an edit takes the preview away, and a double click on Preview accepts nothing" {
  set_time_limit(120s)
  tab = open_blank()
  preview_siblings(tab, first_tables())
  for (field, text) in [(slack_field, "2"), (titles[5][..], "Chr,Start,End\n1,0,9000000")] {
    expect tab.count("Accept") == 1
    tab.type(field, text)
    expect tab.count("Accept") == 0
    tab.double_click("Preview")
  }

  expect previewed(tab) == ["6 rows used, and 1 skipped", "1", "none", "21", "1"]
  expect saved(tab) == blank_family()
  tab.click("Accept")
  tab.click("Undo")
  expect saved(tab) == blank_family() and tab.is_disabled("Undo")
}

test "a table is read from a file, even one that isn't UTF-8" {
  set_time_limit(120s)
  tab = open_blank()
  tab.click("The siblings' tables")
  for i, text in first_tables() {
    bytes = concat(["\u{feff}", text.replace("\n", "\r\n").bytes.replace("Hale", [u8(0xe9)])])
    tab.add_file("{i}.csv", "text/csv", bytes)
    field = ".table-fields:nth-of-type({i / 2 + 1}) > :nth-child({i % 2 + 1})"
    tab.type(css("{field} input[type=file]"), "{i}.csv")
  }

  wait(1s)
  expect tab.value(titles[2]).lines() == first_tables()[2].lines()
  tab.click("Preview")
  tab.click("Accept")
  expect stretch_texts(saved(tab).chromosomes[20]) == first_stretches
}

test "opening the file chooser doesn't send the form" {
  set_time_limit(120s)
  tab = open_blank()
  tab.click("The siblings' tables")
  tab.type(titles[1], headings)
  tab.click("Open a file for {titles[0]}")
  expect tab.value(titles[1]) == headings and tab.count(role(:alert)) == 0
}

test "the preview follows what another tab saves, and accepting keeps that" {
  set_time_limit(120s)
  (tab, other) = (open_blank(), open_tab("/"))
  preview_siblings(tab, first_tables())
  other.type("Chromosome", "Chromosome 21")
  for (name, strand) in [("Walter", "first_paternal"), ("Edith", "second_paternal")] {
    pick_tool(other, name)
    other.click(cell(strand, 1))
  }

  expect previewed(tab)[1..] == ["21", "1"]
  tab.click("Accept")
  expect clashing_spans(tab) == ["14–26 Mb"] and lane(other, "first_paternal").size == 4
}

test "tables that there's no room to save stay in their form" {
  set_time_limit(120s)
  tab = open_blank()
  tab.store(:local, "study", "[1, 2")
  bring_siblings(tab, first_tables(), slack: 0)
  tab.store(:local, "study", "[3")
  tab.set_storage_full(true)
  bring_siblings(tab, first_tables())
  expect tab.has_text(css(".toast"), "There's no room to save that")
  expect tab.value(titles[0]) == first_tables()[0]
}

fn after_first_tables() -> Study {
  texts = first_tables()
  pasted = Draft.siblings([texts[0], texts[2], texts[4]], [texts[1], texts[3], texts[5]])
  pasted.read("3", blank_family().names).applied(blank_family())
}

fn preview_cousin(tab: BrowserTab, name: Str, related: Str, texts: [Text], slack: Int? = none) {
  tab.click("A cousin's tables")
  tab.type("Cousin's name", name)
  tab.type(css("dialog select"), related)
  for i, text in texts {
    tab.paste("{blank_family().names.siblings[i]}'s table", text)
  }

  if slack is some(given) { tab.type(slack_field, "{given}") }
  tab.click("Preview")
}

fn listed_cousins(tab: BrowserTab) -> List<Text> {
  tab.texts(css(".cousin-list td")).filter(text => text != "").chunks(4).map(row => row.join(", "))
}

test "a cousin's segment is cut where who matches changes, and its pieces stay tied" {
  set_time_limit(120s)
  tab = open_with(after_first_tables())
  preview_cousin(tab, " Kay ", "on the father's side", [rows(21, [(15, 37)]), rows(21, [(16, 25)])])
  expect previewed(tab) == ["2 rows used, and 0 skipped", "21", "none"]
  tab.click("Accept")
  expect listed_cousins(tab) == [
    "Kay, on the father's side, 14–26 Mb, Ada and Ben",
    "Kay, on the father's side, 26–38 Mb, Ada but not Ben",
  ]

  pick_tool(tab, "Walter")
  tab.click(cell("first_paternal", 2))
  expect ["first", "second", "third"].map(sibling => lane(tab, "{sibling}_paternal")[2])
    == ["Walter, forced", "Edith, forced", "Walter, forced"]
  pick_tool(tab, "Edith")
  tab.click(cell("first_paternal", 3))
  expect clashing_spans(tab) == ["14–26 Mb", "26–38 Mb"]

  // The pieces are edited like any other segment, and another name unties them.
  tab.click("Edit Kay, 26–38 Mb")
  tab.type("Cousin's name", "Lee")
  tab.click("Save")
  expect clashing_spans(tab).is_empty()
}

test "bringing a cousin in again, with no slack, replaces her segment with all its pieces" {
  set_time_limit(120s)
  tab = open_blank()
  texts: List<Text> = [rows(20, [(10, 30)]), rows(20, [(11, 32)]), headings]
  preview_cousin(tab, "Ruth", "through Edith", texts)
  tab.click("Accept")
  middle = "Ruth, through Edith, 11–30 Mb, Ada and Ben but not Cora"
  expect listed_cousins(tab) == [middle]
  preview_cousin(tab, "Ruth", "through Edith", texts, slack: 0)
  tab.click("Accept")
  expect listed_cousins(tab) == [
    "Ruth, through Edith, 10–11 Mb, Ada but not Ben or Cora",
    middle,
    "Ruth, through Edith, 30–32 Mb, Ben but not Ada or Cora",
  ]
  tab.click("Undo")
  expect listed_cousins(tab) == [middle]
}

test "a start that's as near to two changes takes the one that shortens the segment" {
  set_time_limit(120s)
  tab = open_with(after_first_tables())
  preview_cousin(tab, "Lee", "through Walter", [rows(21, [(32, 46)])], slack: 6)
  tab.click("Accept")
  expect listed_cousins(tab) == ["Lee, through Walter, 38–46 Mb, Ada"]
}

test "starts that differ by 1 Mb force no color against a table, if just one of them moves" {
  set_time_limit(120s)
  tab = open_at(21, changing_at(23))
  preview_cousin(tab, "Kay", "through Walter", [rows(21, [(20, 48)]), rows(21, [(19, 48)])])
  tab.click("Accept")
  expect listed_cousins(tab) == ["Kay, through Walter, 23–48 Mb, Ada and Ben"]
  expect spans(tab) == ["0–23 Mb", "23–48 Mb"]
  expect lane(tab, "first_paternal") == ["Walter, likely", "Walter, forced"]
}

test "starts that differ by 1 Mb make no clash, if just one of them moves" {
  set_time_limit(120s)
  tab = open_at(21, changing_at(17))
  preview_cousin(tab, "Kay", "through Walter", [rows(21, [(20, 48)]), rows(21, [(21, 48)])])
  expect previewed(tab) == ["2 rows used, and 0 skipped", "21", "none"]
  tab.click("Accept")
  expect listed_cousins(tab) == ["Kay, through Walter, 21–48 Mb, Ada and Ben"]
}

test "the megabases that bear a piece out needn't be next to one another" {
  set_time_limit(120s)
  tab = open_at(21, changing_at(30))
  preview_cousin(tab, "Kay", "through Walter", [rows(21, [(26, 28), (32, 34)])])
  tab.click("Accept")
  expect listed_cousins(tab) == ["Kay, through Walter, 26–34 Mb, Ada"]
  tab.click("Undo")
  preview_cousin(tab, "Kay", "through Walter", [rows(21, [(26, 28), (33, 34)])])
  tab.click("Accept")
  expect tab.count(css("dialog")) == 0 and listed_cousins(tab).is_empty()
}

test "a cousin's new tables replace her segments, even with a row that covers nothing" {
  set_time_limit(120s)
  tab = open_blank()
  preview_cousin(tab, "Kay", "through Walter", [rows(21, [(15, 30)])])
  tab.click("Accept")
  expect listed_cousins(tab) == ["Kay, through Walter, 15–30 Mb, Ada"]
  preview_cousin(tab, "Kay", "through Walter", ["", rows(21, [(35, 48)])])
  tab.click("Accept")
  expect listed_cousins(tab) == ["Kay, through Walter, 35–48 Mb, Ben"]
  expect saved(tab).chromosomes[20].cousins[0].comparison(:first) == :not_compared

  // This row is in kilobases.
  preview_cousin(tab, "Kay", "through Walter", ["{headings}\n21,14410,30000"])
  expect previewed(tab) == ["1 row used, and 0 skipped", "21", "none"]
  tab.click("Accept")
  expect saved(tab) == blank_family()
}

test "a cousin's relation is kept through her Edit form, and isn't passed on to a new form" {
  set_time_limit(120s)
  tab = open_blank()
  chosen = css("dialog > form > label option:checked")
  preview_cousin(tab, "Kay", "through Inés", [rows(21, [(20, 40)])])
  tab.click("Accept")
  tab.click("Edit Kay, 20–40 Mb")
  expect tab.texts(chosen) == ["through Inés"]
  tab.type("Ends at (Mb)", "45")
  tab.click("Save")
  expect listed_cousins(tab) == ["Kay, through Inés, 20–45 Mb, Ada"]
  for button in ["Add a cousin", "A cousin's tables"] {
    tab.click(button)
    expect tab.texts(chosen) == ["on the father's side"]
    tab.click("Cancel")
  }
}

test "a cousin needs a name and a readable table, and one with no rows changes nothing" {
  set_time_limit(120s)
  tab = open_blank()
  preview_cousin(tab, " ", "through Walter", [" \n"])
  expect tab.texts(role(:alert)) == ["Give the cousin a name."]
  for (field, text, problem) in [
    ("Cousin's name", "Lee", "Give at least one sibling's table."),
    ("Cora's table", "\nChr,Start", `Cora's table, line 2: no heading has the word "end".`),
  ] {
    tab.type(field, text)
    tab.click("Preview")
    expect tab.texts(role(:alert)) == [problem]
  }

  tab.type("Cora's table", "{headings}\nX,1,9000000")
  tab.click("Preview")
  expect previewed(tab) == ["0 rows used, and 1 skipped"]
  expect tab.is_visible("No chromosome has a row, so nothing would change.")
  tab.click("Accept")
  expect tab.count(css("dialog")) == 0 and tab.is_disabled("Undo")
}

test "ditto marks refuse everything, in a cousin's table or the siblings', and the text stays" {
  set_time_limit(120s)
  dittoed = """
    Name|Chr|Start|End
    Kay|20|20000000|40000000
    "|21|20000000|40000000
    "|22|20000000|40000000
    """
  text = dittoed.replace("|", "\t")
  tab = open_blank()
  preview_cousin(tab, "Kay", "through Walter", [text, rows(21, [(20, 40)])])
  expect tab.texts(role(:alert)) == ["Ada's table, line 3: a quote isn't closed."]
  expect tab.value("Ada's table") == text and tab.count("Accept") == 0
  tab.click("Cancel")

  var texts = first_tables()
  texts[2] = text
  preview_siblings(tab, texts)
  expect tab.texts(role(:alert))
    == ["Ada and Cora's half-identical table, line 3: a quote isn't closed."]
  expect tab.value(titles[2]) == text and tab.count("Accept") == 0
  expect saved(tab) == blank_family()
}

test "an open quote is refused before any row is, and a row's length before its chromosome" {
  set_time_limit(120s)
  tab = open_blank()
  (unknown, known) = ("24,20000000,40000000", "21,20000000,40000000")
  preview_cousin(tab, "Kay", "through Walter", ["{headings}\n{unknown}\n\"{known}"])
  expect tab.texts(role(:alert)) == ["Ada's table, line 3: a quote isn't closed."]
  tab.type("Ada's table", "{headings}\n{unknown}\n{known}")
  tab.click("Preview")
  expect tab.texts(role(:alert))
    == [`Ada's table, line 2: there's no chromosome "24". Give 1 to 23, or X.`]
  tab.type("Ada's table", "{headings}\n{unknown},x\n{known}")
  tab.click("Preview")
  expect tab.texts(role(:alert))
    == ["Ada's table, line 2: there's something in field 4, but the headings stop at field 3."]
}

test "a decimal comma that shifts a row is refused, until it's put in quotes" {
  set_time_limit(120s)
  tab = open_blank()
  top = "Name,cM,Chr,Start,End"
  preview_cousin(tab, "Kay", "through Walter", ["{top}\nKay,12,5,21,20000000,40000000"])
  expect tab.texts(role(:alert))
    == ["Ada's table, line 2: there's something in field 6, but the headings stop at field 5."]
  tab.type("Ada's table", "{top}\nKay,\"12,5\",21,20000000,40000000,,")
  tab.click("Preview")
  tab.click("Accept")
  expect saved(tab).changed_chromosomes(blank_family()) == [20]
  expect listed_cousins(tab) == ["Kay, through Walter, 20–40 Mb, Ada"]
}

test "tables that are accepted in the middle of a drag keep what it has painted" {
  set_time_limit(120s)
  tab = open_blank()
  pick_tool(tab, "Walter")
  tab.point_at(cell("first_paternal", 1), 20.0, 5.0)
  tab.pointer_down()
  tab.press_in("A cousin's tables", "enter")
  tab.paste("Cousin's name", "Lee")
  tab.paste("Ada's table", rows(1, [(10, 30)]))
  tab.press_in("Preview", "enter")
  tab.press_in("Accept", "enter")
  tab.pointer_up()
  expect lane(tab, "first_paternal") == List.filled(3, Text("Walter, painted"))
}

fn expect_fits_320(tab: BrowserTab) {
  box = tab.bounding_box(css("dialog"))
  expect 0.0 <= box.x and box.x + box.width <= 320.0
  expect not tab.overflows_horizontally(css("dialog"))
    and not tab.overflows_horizontally(css("html"))
}

test "both forms fit a screen 320 px wide, with the longest names, a refusal or a preview" {
  set_time_limit(120s)
  var study = blank_family()
  study.names.siblings = ["W".repeat(20), "M".repeat(20), "O".repeat(20)]
  study.names.grandparents[0] = "W".repeat(20)
  tab = open_with(study)
  tab.resize(320, 640)
  for button in ["The siblings' tables", "A cousin's tables"] {
    tab.click(button)
    if tab.count("Cousin's name") == 1 { tab.type("Cousin's name", "Lee") }
    field = css("dialog .table-fields:first-of-type > :first-child textarea")
    tab.paste(field, "{headings}\n1,0,{"9".repeat(80)}")
    tab.click("Preview")
    expect tab.count(role(:alert)) == 1
    expect_fits_320(tab)
    tab.click("Cancel")
  }

  tab.store(:local, "study", json.encode(blank_family()))
  preview_siblings(tab, first_tables())
  expect tab.count("Accept") == 1
  expect_fits_320(tab)
}

test "a refusal comes into view, even if the form was sent from its top" {
  tab = open_blank()
  tab.resize(320, 640)
  tab.click("A cousin's tables")
  tab.press_in("Cousin's name", "enter")
  (box, refusal) = (tab.bounding_box(css("dialog")), tab.bounding_box(role(:alert)))
  expect box.y <= refusal.y and refusal.y + refusal.height <= box.y + box.height
}

test "the Guide explains tables, and fits a screen 320 px wide" {
  tab = open_blank()
  tab.resize(320, 640)
  tab.click("Guide")
  expect tab.is_visible("Bringing in tables")
    and tab.has_text(css(".help"), "no longer than the slack")
  expect_fits_320(tab)
}
