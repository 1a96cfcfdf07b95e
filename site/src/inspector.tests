import test_tabs { BrowserTab, css, open_tab, role }
import ./helpers { cell, choose_for_chromosome, lane, spans }

with test_tabs

fn why(tab: BrowserTab, strand: Str) -> Text { tab.texts(css("#why-{strand}")).join("") }

fn choose(tab: BrowserTab, group: Str, choice: Str) {
  tab.click(css("[aria-label=\"{group}\"] button", text: choice))
}

test "a click selects a stretch, and each of its colors is explained" {
  tab = open_tab("/")
  tab.click(cell("third_paternal", 2))
  expect tab.is_visible("Stretch 2 of 9") and tab.texts(css("#selected-span")) == ["28–54 Mb"]
  expect tab.count(css(".columns-layer .is-selected:nth-child(2)")) == 1
  expect tab.texts(css(".verdict"))
    == ["This stretch fits. It allows 1 of the 64 ways to color it."]
  expect why(tab, "first_paternal") == "You painted this Walter."
  expect why(tab, "second_maternal")
    == "Must be Tomás: Ada and Ben match on both copies; Ada's maternal copy is painted Tomás."

  tab.click(cell("checks", 6))
  expect tab.has_text(css(".verdict"), "It allows 2 of the 64")
  expect why(tab, "second_paternal")
    == "Must be Edith: Ruth Hale, a cousin through Walter, matches Ada and Cora but not Ben."
  expect why(tab, "first_maternal") == "Likely Inés: the other color would take more switches."
}

test "a color that the board holds back isn't given away" {
  tab = open_tab("/")
  tab.click(cell("checks", 9))
  expect why(tab, "third_paternal") == "Open: either color takes as few switches."
  tab.click("Forced")
  expect why(tab, "first_paternal") == "Not painted."
}

test "the arrows go from one end of the chromosome to the other" {
  tab = open_tab("/")
  expect tab.is_disabled("Previous stretch")
  for _ in 0..8 { tab.click("Next stretch") }
  expect tab.is_visible("Stretch 9 of 9") and tab.is_disabled("Next stretch")
  tab.click("Previous stretch")
  expect tab.is_visible("Stretch 8 of 9")
}

test "a clash lists just the facts that disagree, and goes when one is taken back" {
  tab = open_tab("/")
  tab.click("Next stretch")
  choose(tab, "Paint for Cora's maternal copy", "Tomás")
  expect tab.texts(css(".verdict li")) == [
    "Ada and Cora match on neither copy.",
    "Ada's maternal copy is painted Tomás.",
    "Cora's maternal copy is painted Tomás.",
  ]
  expect why(tab, "second_maternal") == "Nothing follows until the clash is mended."
  choose(tab, "Paint for Cora's maternal copy", "Tomás")
  expect lane(tab, "third_maternal")[1] == "Inés, forced"
}

test "a match is set and cleared by its buttons" {
  tab = open_tab("/")
  choose(tab, "Copies on which Ben and Cora match", "Both")
  expect lane(tab, "second_third")[0] == "both copies"
  choose(tab, "Copies on which Ben and Cora match", "Both")
  expect lane(tab, "second_third")[0] == "not entered"
}

test "a cousin who's known only by side carries a color along her segment, and clashes with two" {
  tab = open_tab("/")
  choose_for_chromosome(tab, "Clear paint, matches and cousins")
  tab.click("Add a cousin")
  tab.type("Cousin's name", "Kay")
  tab.type("Ends at (Mb)", "100")
  tab.type(role(:field, "Ada"), "Matches")
  for name in ["Ben", "Cora"] { tab.type(role(:field, name), "Doesn't match") }
  tab.click("Save")
  tab.click("Halve")
  expect spans(tab) == ["0–50 Mb", "50–100 Mb", "100–249 Mb"]
  choose(tab, "Paint for Ada's paternal copy", "Walter")
  expect lane(tab, "first_paternal") == ["Walter, painted", "Walter, forced", "Walter, likely"]

  tab.click("Next stretch")
  kay = "Kay, a cousin on the father's side, matches Ada but not Ben or Cora (0–100 Mb)"
  walter = "Ada's paternal copy is painted Walter (0–50 Mb)"
  expect why(tab, "second_paternal")
    == "Must be Edith: a cousin's segment comes through just one grandparent; {kay}; {walter}."

  choose(tab, "Paint for Ada's paternal copy", "Edith")
  expect lane(tab, "checks") == ["clashes", "clashes", "fits"]
  expect tab.has_text(css(".verdict"), "This stretch clashes with its neighbors.")
  expect tab.texts(css(".verdict li"))
    == ["{kay}.", "{walter}.", "Ada's paternal copy is painted Edith (50–100 Mb)."]
}

test "two typed segments that meet are tied, and both are given as the reason" {
  tab = open_tab("/")
  choose_for_chromosome(tab, "Clear paint, matches and cousins")
  for (from, to, ben) in [("26", "38", "Doesn't match"), ("14", "26", "Matches")] {
    tab.click("Add a cousin")
    tab.type("Cousin's name", "Kay")
    tab.type("Starts at (Mb)", from)
    tab.type("Ends at (Mb)", to)
    tab.type(role(:field, "Ada"), "Matches")
    tab.type(role(:field, "Ben"), ben)
    tab.click("Save")
  }

  choose(tab, "Paint for Ada's paternal copy", "Walter")
  expect lane(tab, "first_paternal")[1..3] == ["Walter, painted", "Walter, forced"]
  expect lane(tab, "second_paternal")[1..3] == ["Walter, forced", "Edith, forced"]
  tab.click("Next stretch")
  choose(tab, "Paint for Ada's paternal copy", "Edith")
  expect lane(tab, "checks") == ["fits", "clashes", "clashes", "fits"]
  expect tab.texts(css(".verdict li")) == [
    "Kay, a cousin on the father's side, matches Ada but not Ben (26–38 Mb).",
    "Kay, a cousin on the father's side, matches Ada and Ben (14–26 Mb).",
    "Ada's paternal copy is painted Walter (14–26 Mb).",
    "Ada's paternal copy is painted Edith (26–38 Mb).",
  ]
}

test "each control does the same in the middle of a cut as it does after it" {
  set_time_limit(120s)
  tab = open_tab("/")
  controls = [
    css(`[aria-label="Copies on which Ada and Ben match"] button`, text: "Neither"),
    css(`[aria-label="Paint for Ben's maternal copy"] button`, text: "Inés"),
    role(:button, "Halve"),
    role(:button, "Join next"),
    role(:field, "Stretch to, in Mb"),
  ]
  for control in controls {
    expect saved_after(tab, control, is_cutting: true) == saved_after(tab, control)
  }
}

// Cuts stretch 4, and uses a control on what was stretch 8. Both are then undone.
fn saved_after(tab: BrowserTab, control: Str, is_cutting: Bool = false) -> Text? {
  tab.press("i")
  tab.click(cell("checks", 8))
  tab.press("s")
  tab.hover(cell("checks", 4))
  tab.pointer_down()
  if not is_cutting {
    tab.pointer_up()
    tab.press("i")
    tab.click(cell("checks", 9))
  }

  if control == role(:field, "Stretch to, in Mb") { tab.type(control, "210") }
  tab.press_in(control, "enter")
  if is_cutting { tab.pointer_up() }
  saved = tab.stored(:local, "study")
  while not tab.is_disabled("Undo") { tab.click("Undo") }
  saved
}
