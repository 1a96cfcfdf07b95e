import test_tabs { BrowserTab, css, open_tab }
import ./helpers { cell, lane, open_touch_screen, pick_tool, point_at_position, spans }

with test_tabs

fn painted(tab: BrowserTab) -> Int { tab.count(css(".copies .painted")) }

test "one painted cell forces its neighbors, and erasing it lets them go" {
  tab = open_tab("/")
  pick_tool(tab, "Edith")
  tab.click(cell("first_paternal", 9))
  expect lane(tab, "first_paternal")[8] == "Edith, painted"
  expect lane(tab, "second_paternal")[8] == "Edith, forced"
  pick_tool(tab, "Erase")
  tab.click(cell("first_paternal", 9))
  expect lane(tab, "second_paternal")[8] == "Edith, likely"
}

test "paint that goes against a match is kept, and the stretch is flagged" {
  tab = open_tab("/")
  pick_tool(tab, "Edith")
  tab.click(cell("second_paternal", 2))
  expect lane(tab, "checks")[..3] == ["fits", "clashes", "fits"]
  expect tab.count(css(".columns-layer .is-clash:nth-child(2)")) == 1
  expect lane(tab, "first_paternal")[1] == "Walter, painted"
  expect lane(tab, "second_paternal")[1] == "Edith, painted"
  expect lane(tab, "third_paternal")[1] == "open"
}

test "a grandparent can't be painted on the other side" {
  tab = open_tab("/")
  pick_tool(tab, "Walter")
  tab.click(cell("first_maternal", 1))
  expect lane(tab, "first_maternal")[0] == "Tomás, painted"
  expect tab.is_visible("A maternal copy carries only the mother's parents, so it can't be Walter.")
  expect tab.is_disabled("Undo")
}

test "a drag paints each stretch that it passes, in its own lane, as one step" {
  tab = open_tab("/")
  pick_tool(tab, "Inés")
  tab.drag(cell("first_maternal", 8), cell("third_maternal", 4))
  expect lane(tab, "first_maternal")[3..8].all(it => it == "Inés, painted")
  expect painted(tab) == 7 + 5
  tab.click("Undo")
  expect painted(tab) == 7 and tab.is_disabled("Undo")
  tab.click("Redo")
  expect painted(tab) == 7 + 5
}

test "a stroke shows as it's made, and dragging back takes some off" {
  tab = open_tab("/")
  pick_tool(tab, "Inés")
  tab.hover(cell("first_maternal", 4))
  tab.pointer_down()
  tab.hover(cell("first_maternal", 8))
  expect painted(tab) == 7 + 5
  tab.hover(cell("first_maternal", 5))
  tab.pointer_up()
  expect painted(tab) == 7 + 2
}

test "a touch that's interrupted paints nothing" {
  tab = open_touch_screen()
  pick_tool(tab, "Inés")
  tab.finger_down(cell("first_maternal", 4), 10.0, 10.0)
  expect painted(tab) == 8
  tab.cancel_touch()
  expect painted(tab) == 7 and tab.is_disabled("Undo")
}

test "matches are entered with a brush, and impossible ones are flagged" {
  tab = open_tab("/")
  pick_tool(tab, "One")
  tab.click(cell("first_second", 9))
  expect lane(tab, "first_second")[8] == "one copy"
  expect lane(tab, "checks")[8] == "clashes"
  pick_tool(tab, "Erase")
  tab.click(cell("first_second", 9))
  expect lane(tab, "first_second")[8] == "not entered"
  expect lane(tab, "checks")[8] == "fits"
}

test "a stroke that changes nothing isn't a step to undo" {
  tab = open_tab("/")
  pick_tool(tab, "Walter")
  tab.click(cell("first_paternal", 1))
  tab.click(cell("first_second", 1))
  expect tab.is_disabled("Undo")
}

test "Undo turns back to the chromosome that it changes" {
  tab = open_tab("/")
  pick_tool(tab, "Erase")
  tab.click(cell("first_paternal", 1))
  tab.type("Chromosome", "Chromosome 5")
  tab.click("Undo")
  expect tab.value("Chromosome") == "0" and painted(tab) == 7
}

test "a finger drags across open cells, and a second finger is ignored" {
  tab = open_touch_screen()
  tab.click("Nothing")
  pick_tool(tab, "Inés")
  tab.finger_down(cell("first_maternal", 4), 10.0, 10.0)
  tab.finger_move(cell("first_maternal", 6), 10.0, 10.0)
  tab.finger_down(cell("second_maternal", 9), 10.0, 10.0, finger: 2)
  tab.finger_up(finger: 2)
  tab.finger_up()
  expect lane(tab, "first_maternal")[3..7]
    == ["Inés, painted", "Inés, painted", "Inés, painted", "open"]
  expect painted(tab) == 7 + 3
}

test "the scissors split a stretch where they're let go, and both halves keep its paint" {
  tab = open_tab("/")
  pick_tool(tab, "Split")
  point_at_position(tab, 60.5)
  tab.pointer_down()
  point_at_position(tab, 70.5)
  expect tab.texts(css(".is-held .readout")) == ["70 Mb"]
  tab.pointer_up()
  expect spans(tab)[2..5] == ["54–70 Mb", "70–83 Mb", "83–112 Mb"]
  expect lane(tab, "third_paternal")[2..4] == ["Walter, painted", "Walter, painted"]
}

test "a button that's pressed in the middle of a cut paints the stretch that it's shown for" {
  tab = open_tab("/")
  tab.click(cell("checks", 8))
  pick_tool(tab, "Split")
  tab.hover(cell("checks", 4))
  tab.pointer_down()
  expect tab.texts(css("#selected-span")) == ["203–226 Mb"]
  tab.press_in(css(`[aria-label="Paint for Ada's paternal copy"] .fathers_mother`), "enter")
  tab.pointer_up()
  expect tab.name_of(css("#lane-first_paternal .fathers_mother.painted"))
    == "203–226 Mb: Edith, painted"
}
