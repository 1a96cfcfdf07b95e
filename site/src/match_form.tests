import test_tabs { BrowserTab, css, open_tab, role }
import ./helpers { cell, choose_for_chromosome, lane, pick_tool, spans }

with test_tabs

fn enter(tab: BrowserTab, from: Str, to: Str) {
  tab.type(css("#match-from"), from)
  tab.type(css(".match-form .position + .position input"), to)
  tab.click("Enter match")
}

test "a segment splits the stretches at its ends, and changes just its own pair" {
  tab = open_tab("/")
  tab.type("Siblings", "Ben and Cora")
  tab.type("Match on", "both copies")
  enter(tab, "40", "60,200,000")
  expect spans(tab)[1..5] == ["28–40 Mb", "40–54 Mb", "54–60 Mb", "60–83 Mb"]
  expect lane(tab, "second_third")[1..5]
    == ["neither copy", "both copies", "both copies", "one copy"]
  expect lane(tab, "first_third")[1..5] == ["neither copy", "neither copy", "one copy", "one copy"]
  expect tab.value(css("#match-from")) == "" and tab.is_focused(css("#match-from"))
}

test "a segment that can't be right is refused, with what was typed left to mend" {
  tab = open_tab("/")
  enter(tab, "200", "300")
  expect tab.texts(role(:alert)) == ["This chromosome runs from 0 to 249 Mb."]
  expect tab.value(css("#match-from")) == "200" and tab.is_disabled("Undo")
  enter(tab, "200", "240")
  expect tab.count(role(:alert)) == 0
}

test "what's left of a pair's lane can be set to neither" {
  tab = open_tab("/")
  finish = "Everywhere else, Ada and Ben match on neither copy"
  expect not tab.is_visible(finish)
  pick_tool(tab, "Erase")
  tab.click(cell("first_second", 2))
  tab.click(finish)
  expect lane(tab, "first_second")[..3] == ["one copy", "neither copy", "both copies"]
}

test "a segment in base pairs can start at the very tip of a chromosome" {
  tab = open_tab("/")
  for start in ["1", "828", "8,547"] {
    choose_for_chromosome(tab, "Clear paint, matches and cousins")
    enter(tab, start, "60,200,000")
    expect spans(tab) == ["0–60 Mb", "60–249 Mb"]
  }
}

test "the form goes back to the first pair, and one copy, on each chromosome" {
  tab = open_tab("/")
  chosen = css(".match-form option:checked")
  tab.type("Siblings", "Ben and Cora")
  tab.type("Match on", "both copies")
  expect tab.texts(chosen) == ["Ben and Cora", "both copies"]
  tab.type("Chromosome", "Chromosome 2")
  expect tab.texts(chosen) == ["Ada and Ben", "one copy"]
}
