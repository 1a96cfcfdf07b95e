import test_tabs { BrowserTab, css, open_tab, role }
import ./family { Grandparent }
import ./helpers { cell, lane, pick_tool, spans }

with test_tabs

fn paint_last_cell(tab: BrowserTab) {
  pick_tool(tab, "Edith")
  tab.click(cell("third_paternal", 9))
}

fn last_cell(tab: BrowserTab) -> Text { lane(tab, "third_paternal").last() else "" }

fn choose(tab: BrowserTab, item: Str) {
  tab.click("Family")
  tab.click(item)
}

fn open(tab: BrowserTab, text: Str) {
  tab.add_file("family.json", "application/json", text.bytes)
  tab.type(css("input[type=file]"), "family.json")
}

test "work outlasts a reload" {
  tab = open_tab("/")
  paint_last_cell(tab)
  tab.reload()
  expect last_cell(tab) == "Edith, painted"
}

test "two tabs keep each other's work, and neither can undo the other's" {
  (one, other) = (open_tab("/"), open_tab("/"))
  paint_last_cell(one)
  pick_tool(other, "Erase")
  other.click(cell("third_paternal", 3))
  expect last_cell(other) == "Edith, painted"
  expect lane(one, "third_paternal")[2] != "Walter, painted" and one.is_disabled("Undo")
}

test "a stroke is dropped if another tab changes the study under it" {
  (one, other) = (open_tab("/"), open_tab("/"))
  pick_tool(one, "Inés")
  one.hover(cell("first_maternal", 4))
  one.pointer_down()
  paint_last_cell(other)
  one.pointer_up()
  expect lane(one, "first_maternal")[3] == "Inés, likely" and last_cell(one) == "Edith, painted"
}

test "painting goes on when the browser can't save" {
  tab = open_tab("/")
  tab.set_storage_full(true)
  paint_last_cell(tab)
  expect last_cell(tab) == "Edith, painted"
}

test "saved work that can't be read is reported" {
  tab = open_tab("/")
  tab.store(:local, "study", "[1, 2")
  tab.reload()
  expect tab.has_text(role(:alert), "couldn't be read") and spans(tab).size == 9
}

test "names are changed everywhere, but not to blanks or twins" {
  tab = open_tab("/")
  choose(tab, "Change the names")
  tab.type("Father's father", " ")
  tab.click("Save")
  expect tab.texts(role(:alert)) == ["Everyone needs a name."]
  tab.type("Father's father", "Edith ")
  tab.click("Save")
  expect tab.texts(role(:alert)) == ["Two grandparents have the same name."]
  tab.type("Father's father", "Otto")
  tab.type("Sibling 3", "Zoe")
  tab.click("Save")
  expect lane(tab, "first_paternal")[0] == "Otto, painted"
  expect tab.texts(css(".sibling h3")) == ["Ada", "Ben", "Zoe"]
}

test "saving one name keeps another that a second tab has changed meanwhile" {
  (one, other) = (open_tab("/"), open_tab("/"))
  choose(one, "Change the names")
  choose(other, "Change the names")
  other.type("Sibling 1", "Zoe")
  other.click("Save")
  one.type("Sibling 2", "Yan")
  one.click("Save")
  expect other.texts(css(".sibling h3")) == ["Zoe", "Yan", "Cora"]
}

test "a form that's left open changes only what's typed in it, whatever another tab does" {
  set_time_limit(120s)
  tab = open_tab("/")
  other_family = json.encode(Study.blank())
  fields = ["Sibling 1", "Sibling 2", "Sibling 3"] + Grandparent.all.map(it => it.title)
  names = Study.blank().names.siblings[..] + Study.blank().names.grandparents
  for i, field in fields {
    tab.store(:local, "study", json.encode(invented.study()))
    choose(tab, "Change the names")
    tab.store(:local, "study", other_family)
    tab.type(field, "Zoe")
    tab.click("Save")
    expect tab.stored(:local, "study") == other_family.replace(names[i], "Zoe")
  }
}

test "a blank family only replaces work once she agrees, and Undo brings it back" {
  tab = open_tab("/")
  paint_last_cell(tab)
  choose(tab, "Start a blank family")
  tab.click("Cancel")
  expect last_cell(tab) == "Edith, painted" and not tab.is_visible("Who's in the family?")
  choose(tab, "Start a blank family")
  tab.click("Replace")
  expect tab.is_visible("Who's in the family?")
  tab.click("Cancel")
  expect spans(tab) == ["0–249 Mb"]
  tab.click("Undo")
  expect last_cell(tab) == "Edith, painted"
}

test "a download opens again as it was" {
  tab = open_tab("/")
  paint_last_cell(tab)
  tab.click("Download")
  choose(tab, "Bring back the invented family")
  tab.click("Replace")
  expect last_cell(tab) == "open"
  open(tab, tab.downloads()[0].text())
  expect last_cell(tab) == "Edith, painted"
}

test "a file that breaks a rule is refused" {
  good = json.encode(invented.study())
  wrong_side = good.replace(`"paint":["fathers_father"`, `"paint":["mothers_father"`)
  with_gap = good.replace(`"from":54,"to":83`, `"from":55,"to":83`)
  too_long = good.replace(`"to":249`, `"to":250`)
  for bad in [wrong_side, with_gap, too_long, "hello"] {
    expect bad != good
    tab = open_tab("/")
    open(tab, bad)
    expect tab.is_visible("That isn't a file from this page, or it's been damaged.")
    expect tab.is_disabled("Undo")
    tab.close()
  }
}

fn with_ruth_past_the_end() -> Text {
  json.encode(invented.study())
    .replace(`"from":146,"to":175,"comparisons"`, `"from":300,"to":400,"comparisons"`)
}

test "a file that has what a form would refuse isn't opened, and the page says why" {
  tab = open_tab("/")
  open(tab, with_ruth_past_the_end())
  expect tab.is_visible(
    "That file can't be opened. Ruth Hale's segment runs past the end of chromosome 1."
  )
  expect tab.is_disabled("Undo")
}

test "work that was begun from such a file isn't lost, and can be mended" {
  tab = open_tab("/")
  tab.store(:local, "study", with_ruth_past_the_end())
  tab.reload()
  expect tab.texts(css(".anchors li"))[0].starts_with("No cousin here tells Walter from Edith")
  tab.click("Remove Ruth Hale, 300–400 Mb")
  tab.click("Download")
  expect read_study(tab.downloads()[0].text()).chromosomes[0].cousins.size == 1
}

test "longer names get the room that they need" {
  tab = open_tab("/")
  before = tab.bounding_box(css("#lane-checks")).x
  choose(tab, "Change the names")
  tab.type("Sibling 1", "Bartholomew")
  tab.click("Save")
  heading = tab.bounding_box(css(".sibling h3", text: "Bartholomew"))
  expect heading.width > 100.0 and tab.bounding_box(css("#lane-checks")).x > before + 40.0
}

test "a download that won't open again says so" {
  tab = open_tab("/")
  tab.store(:local, "study", with_ruth_past_the_end())
  tab.click("Download")
  expect tab.is_visible(
    "That download won't open again. Ruth Hale's segment runs past the end of chromosome 1. "
      + "Mend that, and download it once more."
  )
}

test "whatever was saved, its download either opens or comes with a warning" {
  set_time_limit(120s)
  tab = open_tab("/")
  for name in [`"Ben"`, `"Edith"`, `"Ruth Hale"`] {
    for replacement in ["", "Ada", " Walter ", "é".repeat(41)] {
      saved = json.encode(invented.study()).replace(name, json.encode(replacement))
      tab.store(:local, "study", saved)
      tab.reload()
      tab.click("Download")
      file = tab.downloads().last() else panic("nothing was downloaded")
      if tab.has_text(css("body"), "won't open again") {
        expect read_study(file.text()) fails _
      } else {
        expect json.encode(read_study(file.text())) == saved
      }
    }
  }
}
