// Follows the worked example in README.md, step by step. If one changes, so should the other.
import test_tabs { BrowserTab, css, open_tab, role }
import ./helpers { cell, lane, pick_tool, spans }

with test_tabs

fn paste_table(tab: BrowserTab, title: Str, rows: [Text]) {
  tab.paste(title, ([Text("Chr,Start,End")] + rows).join("\n"))
}

// What each sibling's copy on one side shows in a stretch, which is counted from 1.
fn shown(tab: BrowserTab, side: Str, stretch: Int) -> List<Text> {
  ["first", "second", "third"].map(sibling => lane(tab, "{sibling}_{side}")[stretch - 1])
}

test "the worked example goes from a blank family to forced colors" {
  set_time_limit(120s)
  tab = open_tab("/")
  tab.click("Family")
  tab.click("Start a blank family")
  for (field, name) in [
    ("Sibling 1", "Ada"), ("Sibling 2", "Ben"), ("Sibling 3", "Cora"),
    ("Father's father", "Walter"), ("Father's mother", "Edith"),
    ("Mother's father", "Tomás"), ("Mother's mother", "Inés"),
  ] {
    tab.type(field, name)
  }

  tab.click("Save")

  tab.click("The siblings' tables")
  paste_table(tab, "Ada and Ben's half-identical table", ["21,14000000,48000000"])
  paste_table(tab, "Ada and Ben's fully identical table", ["21,14000000,26000000"])
  paste_table(tab, "Ada and Cora's half-identical table", ["21,14000000,38000000"])
  paste_table(tab, "Ben and Cora's half-identical table", [
    "21,14000000,26000000", "21,38000000,48000000",
  ])
  for pair in ["Ada and Cora", "Ben and Cora"] {
    paste_table(tab, "{pair}'s fully identical table", [])
  }

  tab.click("Preview")
  expect tab.is_visible("5 rows used, and 0 skipped")
  tab.click("Accept")
  expect tab.texts(css(".chromosome-picker option:checked")) == ["Chromosome 21"]
  expect spans(tab) == ["0–14 Mb", "14–26 Mb", "26–38 Mb", "38–48 Mb"]
  expect lane(tab, "first_second") == ["not entered", "both copies", "one copy", "one copy"]
  expect lane(tab, "first_third") == ["not entered", "one copy", "one copy", "neither copy"]
  expect lane(tab, "second_third") == ["not entered", "one copy", "neither copy", "one copy"]
  expect tab.count(css(".copies .open")) == 4 * 6

  tab.click("A cousin's tables")
  tab.type("Cousin's name", "Kay")
  tab.type(css("dialog select"), "through Walter")
  paste_table(tab, "Ada's table", ["21,15000000,37000000"])
  paste_table(tab, "Ben's table", ["21,16000000,25000000"])
  tab.click("Preview")
  tab.click("Accept")
  expect tab.texts(css(".cousin-list td")).filter(text => text != "") == [
    "Kay", "through Walter", "14–26 Mb", "Ada and Ben",
    "Kay", "through Walter", "26–38 Mb", "Ada but not Ben",
  ]

  tab.click(cell("checks", 3))
  expect shown(tab, "paternal", 3) == ["Walter, forced", "Edith, forced", "Walter, forced"]
  expect tab.texts(css("#why-third_paternal")) == [
    "Must be Walter: Ben and Cora match on neither copy; "
      + "Kay, a cousin through Walter, matches Ada but not Ben.",
  ]

  pick_tool(tab, "Tomás")
  tab.click(cell("first_maternal", 3))
  expect shown(tab, "maternal", 3) == ["Tomás, painted", "Tomás, forced", "Inés, forced"]
}
