import test_tabs { css, open_tab, role }
import ./chromosome { Chromosome }
import ./helpers { cell, enter_matches, just, lane, make_cousin, open_at, spans }

with test_tabs

test "each cousin is listed, and drawn over the segment" {
  tab = open_tab("/")
  expect tab.texts(css(".cousin-list td")).filter(text => text != "") == [
    "Lucía Soler", "on the mother's side", "0–28 Mb", "Ben and Cora but not Ada",
    "Ruth Hale", "through Walter", "146–175 Mb", "Ada and Cora but not Ben",
  ]
  expect lane(tab, "cousins")[4..7] == ["no cousin", "Ruth Hale", "no cousin"]
  expect tab.count(css("#lane-cousins .cell:nth-child(1) .dot.maternal")) == 1
  expect tab.count(css("#lane-cousins .cell:nth-child(6) .dot.fathers_father")) == 1
}

test "the page says which side's grandparents no cousin tells apart" {
  expect open_tab("/").texts(css(".anchors li")) == [
    "Ruth Hale tells Walter from Edith.",
    "No cousin here tells Tomás from Inés, so their colors could trade places.",
  ]
}

test "a cousin who's only in a clash is still said to tell two grandparents apart" {
  var chromosome = Chromosome(249)
  chromosome.add_cousin(make_cousin("Kay", :grandparent(:fathers_father), 100, 110, just(:first)))
  enter_matches(edit chromosome, 100, 110, [:one, :one, :one])
  tab = open_at(1, chromosome)
  expect lane(tab, "checks") == ["fits", "clashes", "fits"]
  expect tab.count(css(".copies .open")) == 3 * 6
  expect tab.texts(css(".anchors li"))[0] == "Kay tells Walter from Edith."
}

test "a new cousin settles the cells that were open" {
  tab = open_tab("/")
  tab.click(cell("checks", 9))
  tab.click("Add a cousin")
  expect tab.value("Starts at (Mb)") == "226"
  tab.type("Cousin's name", " Owen ")
  tab.type(css("dialog > form > label select"), "through Edith")
  tab.type("Starts at (Mb)", "230")
  tab.type(role(:field, "Cora"), "Matches")
  tab.click("Save")
  expect spans(tab)[8..] == ["226–230 Mb", "230–249 Mb"]
  expect lane(tab, "cousins")[9] == "Owen"
  expect lane(tab, "third_paternal")[9] == "Edith, forced"
  expect lane(tab, "third_maternal")[9] == "Tomás, likely"
}

test "a half-filled form says what's missing, and Cancel adds nothing" {
  tab = open_tab("/")
  tab.click("Add a cousin")
  tab.click("Save")
  expect tab.texts(role(:alert)) == ["Give the cousin a name."]
  tab.type("Cousin's name", "Owen")
  tab.click("Save")
  expect tab.texts(role(:alert)) == ["Say which sibling the cousin matches."]
  tab.type("Ends at (Mb)", "250")
  tab.click("Save")
  expect tab.texts(role(:alert)) == ["This chromosome runs from 0 to 249 Mb."]
  tab.click("Cancel")
  expect tab.is_disabled("Undo")
  tab.click("Add a cousin")
  expect tab.value("Cousin's name") == "" and tab.count(role(:alert)) == 0
}

test "editing a cousin replaces the segment, and saving it unchanged does nothing" {
  tab = open_tab("/")
  tab.click("Edit Lucía Soler, 0–28 Mb")
  tab.click("Save")
  expect tab.is_disabled("Undo")
  tab.click("Edit Ruth Hale, 146–175 Mb")
  tab.type("Starts at (Mb)", "112")
  tab.click("Save")
  expect lane(tab, "cousins")[3..7] == ["no cousin", "Ruth Hale", "Ruth Hale", "no cousin"]
  expect lane(tab, "first_paternal")[4] == "Walter, forced"
}

test "removing a cousin takes back what it forced, and a double click removes just one" {
  tab = open_tab("/")
  tab.double_click("Remove Lucía Soler, 0–28 Mb")
  expect lane(tab, "cousins").filter(name => name != "no cousin") == ["Ruth Hale"]
  expect lane(tab, "second_paternal")[0] == "open"
}

test "Enter, pressed twice on a cousin's Remove button, removes just that one" {
  tab = open_tab("/")
  tab.press_in("Remove Lucía Soler, 0–28 Mb", "enter")
  tab.press("enter")
  expect lane(tab, "cousins").filter(name => name != "no cousin") == ["Ruth Hale"]
}

test "changing a cousin leaves the focus in the list, and never on another cousin's button" {
  tab = open_tab("/")
  labels = ["Lucía Soler, 0–28 Mb", "Ruth Hale, 146–175 Mb"]
  for i, label in labels {
    for verb in ["Edit", "Remove"] {
      tab.press_in("{verb} {label}", "enter")
      if verb == "Edit" {
        tab.type("Cousin's name", "Owen")
        tab.press("enter")
      }

      expect not tab.is_focused("{verb} {labels[1 - i]}")
      expect tab.count(css(".cousin-list:focus-within")) == 1
      tab.click("Undo")
    }
  }
}

test "a segment that's entered twice has two rows, which are removed one at a time" {
  tab = open_tab("/")
  for _ in 0..2 {
    tab.click("Add a cousin")
    tab.type("Cousin's name", "Owen")
    tab.type(role(:field, "Cora"), "Matches")
    tab.click("Save")
  }

  expect tab.count("Remove Owen, 0–28 Mb") == 2
  tab.click(css(`tr:has([aria-label^="Remove Owen"]) + tr [aria-label^="Remove Owen"]`))
  expect lane(tab, "cousins")[0] == "Lucía Soler, Owen"
}
