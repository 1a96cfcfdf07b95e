import json
import test_tabs { css, open_tab, role }
import ./helpers {
  cell, click_outside_dialog, lane, make_cousin, open_touch_screen, pick_tool, spans,
}
import ./study { Study }
import ./study_file { read_study }

with test_tabs

test "the page fits a phone, where a narrow cell has initials and a tap paints it" {
  tab = open_touch_screen(size: (360, 800))
  expect not tab.overflows_horizontally(css("html"))
  expect tab.texts(cell("first_second", 2)) == ["2"]
  pick_tool(tab, "Edith")
  tab.tap(cell("third_paternal", 9))
  expect lane(tab, "third_paternal")[8] == "Edith, painted"
  expect tab.texts(cell("third_paternal", 9)) == ["E"]
}

test "on a screen 320 px wide, the Fill in buttons stay in their card, with their words whole" {
  tab = open_tab("/")

  // A scroll bar may take some of the width.
  for width in [320, 303] {
    tab.resize(width, 640)
    expect not tab.overflows_horizontally(css("html"))
    card = tab.bounding_box(css("#painter > header"))
    for label in ["Nothing", "Forced", "Likely", "Best guess"] {
      button = tab.bounding_box(role(:button, label))
      expect card.x <= button.x and button.x + button.width <= card.x + card.width
      expect not tab.overflows_horizontally(role(:button, label))
    }
  }
}

test "a chromosome that's split at every megabase can still be painted" {
  set_time_limit(120s)
  var finest = Study.blank()
  for position in 1..249 { finest.chromosomes[0].split(position) }
  ruth = make_cousin("Ruth", :side(:paternal), 0, 9, [:matches; 3])
  finest.chromosomes[0].add_cousin(ruth)

  tab = open_tab("/")
  tab.store(:local, "study", json.encode(finest))
  pick_tool(tab, "Dad's mom")
  tab.click(cell("first_paternal", 200))
  expect tab.count(css("#lane-first_paternal .fathers_mother.likely")) == 248
}

test "a cousin can tie every megabase of a chromosome to the next" {
  set_time_limit(120s)
  var finest = Study.blank()
  for position in 1..249 { finest.chromosomes[0].split(position) }
  kay = make_cousin("Kay", :side(:paternal), 0, 249, [:matches; 3])
  finest.chromosomes[0].add_cousin(kay)

  tab = open_tab("/")
  tab.store(:local, "study", json.encode(finest))
  pick_tool(tab, "Dad's mom")
  tab.click(cell("first_paternal", 200))
  expect tab.count(css("#lane-third_paternal .fathers_mother.forced")) == 249
  pick_tool(tab, "Dad's dad")
  tab.click(cell("second_paternal", 3))
  expect tab.count(css("#lane-checks .clash")) == 249 and tab.count(css(".verdict li")) == 3
}

test "every field that takes a position takes it in base pairs" {
  set_time_limit(120s)
  tab = open_tab("/")
  for field in [
    "Stretch from, in Mb",
    "Stretch to, in Mb",
    "From",
    "To",
    "Starts at (Mb)",
    "Ends at (Mb)",
  ] {
    tab.click(cell("checks", 4))
    tab.type(role(:field, "From"), "83")
    tab.type(role(:field, "To"), "112")
    if field.ends_with("(Mb)") {
      tab.click("Add a cousin")
      tab.type("Cousin's name", "Owen")
      tab.type(role(:field, "Cora"), "Matches")
    }

    tab.type(role(:field, field), "89,500,000")
    tab.press("enter")
    expect spans(tab).any(span => span.starts_with("90–"))
    tab.click("Undo")
  }
}

test "a click beside a form doesn't throw away what's been typed in it, and Escape still closes it" {
  tab = open_tab("/")
  forms: List<(List<Text>, Text)> = [
    (["Add a cousin"], "Cousin's name"),
    (["Family", "Change the names"], "Sibling 1"),
  ]
  for (buttons, field) in forms {
    for button in buttons { tab.click(button) }
    tab.type(field, "Owen")
    click_outside_dialog(tab)
    expect tab.count(css("dialog")) == 1 and tab.value(field) == "Owen"
    tab.press("escape")
    expect tab.count(css("dialog")) == 0
  }
}

test "random use never breaks the page, or leaves work that wouldn't open again" {
  set_time_limit(120s)
  tab = open_tab("/")
  tab.run_random_steps(80)
  expect tab.is_visible("Four Grandparents")
  tab.reload()
  tab.click("Download")
  expect tab.downloads().last() is some(file) and read_study(file.text()).chromosomes.size == 22
}
