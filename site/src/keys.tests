import test_tabs { BrowserTab, css, open_tab }
import ./helpers { cell, lane }

with test_tabs

fn tool_in_hand(tab: BrowserTab) -> List<Text> { tab.texts(css(".tool[aria-pressed=true]")) }

test "keys pick tools, step through the stretches, and undo" {
  tab = open_tab("/")
  tab.press("right")
  tab.press("right")
  tab.press("left")
  expect tab.is_visible("Stretch 2 of 9")
  tab.press("2")
  expect tool_in_hand(tab) == ["Edith"]
  tab.click(cell("third_paternal", 9))
  tab.press("ctrl+z")
  expect lane(tab, "third_paternal")[8] == "open"
  tab.press("ctrl+shift+z")
  expect lane(tab, "third_paternal")[8] == "Edith, painted"
}

test "digits that are typed in a field don't pick a tool" {
  tab = open_tab("/")
  tab.type(css("#match-from"), "12")
  expect tool_in_hand(tab) == ["Inspect"]
}

test "Escape cancels a stroke" {
  tab = open_tab("/")
  tab.press("2")
  tab.hover(cell("third_paternal", 9))
  tab.pointer_down()
  expect lane(tab, "third_paternal")[8] == "Edith, painted"
  tab.press("escape")
  tab.pointer_up()
  expect lane(tab, "third_paternal")[8] == "open" and tab.is_disabled("Undo")
}

test "the guide lists the keys" {
  tab = open_tab("/")
  tab.click("Guide")
  expect tab.is_visible("Paint with Tomás")
  tab.click("Close")
  expect not tab.is_visible("Paint with Tomás")
}
