import test_tabs { css, open_blank_tab, open_tab }
import ./helpers { cell, lane, pick_tool }

with test_tabs

test "the page fits a phone, where a narrow cell has initials and a tap paints it" {
  tab = open_blank_tab()
  tab.add_touch_screen()
  tab.resize(360, 800)
  tab.visit("/")
  expect not tab.overflows_horizontally(css("html"))
  expect tab.texts(cell("first_second", 2)) == ["2"]
  pick_tool(tab, "Edith")
  tab.tap(cell("third_paternal", 9))
  expect lane(tab, "third_paternal")[8] == "Edith, painted"
  expect tab.texts(cell("third_paternal", 9)) == ["E"]
}

test "random use never breaks the page" {
  set_time_limit(120s)
  tab = open_tab("/")
  tab.run_random_steps(80)
  expect tab.is_visible("Four Grandparents")
}
