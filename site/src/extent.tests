import test_tabs { open_tab }
import ./helpers { cell, lane, spans }

with test_tabs

test "a stretch's ends can be typed, and one that's too far is pulled back" {
  tab = open_tab("/")
  tab.click(cell("checks", 4))
  tab.type("Stretch from, in Mb", "90")
  tab.press("enter")
  tab.type("Stretch to, in Mb", "999")
  tab.press("enter")
  expect spans(tab)[2..5] == ["54–90 Mb", "90–145 Mb", "145–146 Mb"]
  expect tab.value("Stretch to, in Mb") == "145"
}

test "an end that's left half typed doesn't move some other stretch's" {
  tab = open_tab("/")
  tab.click(cell("checks", 4))
  tab.type("Stretch to, in Mb", "120")
  tab.click(cell("checks", 8))
  expect spans(tab)[3] == "83–120 Mb" and spans(tab)[7] == "203–226 Mb"
}

test "a stretch is halved, and joined again" {
  tab = open_tab("/")
  tab.click(cell("checks", 3))
  tab.click("Halve")
  expect spans(tab)[2..4] == ["54–68 Mb", "68–83 Mb"] and tab.is_visible("Stretch 3 of 10")
  tab.click("Join next")
  expect spans(tab)[2] == "54–83 Mb" and lane(tab, "third_paternal")[2] == "Walter, painted"
}

test "a stretch's ends can be typed in base pairs, as a segment's can" {
  tab = open_tab("/")
  tab.click(cell("checks", 4))
  tab.type("Stretch from, in Mb", "70,600,000")
  tab.press("enter")
  tab.type("Stretch to, in Mb", "90000000")
  tab.press("enter")
  expect spans(tab)[2..5] == ["54–71 Mb", "71–90 Mb", "90–146 Mb"]
}
