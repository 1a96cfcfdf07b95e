import test_tabs { BrowserTab, css, open_tab }
import ./helpers { cell, choose_for_chromosome, hints, lane, open_with_cousins, pick_tool, spans }

with test_tabs

test "the advice counts the open cells, until one stroke settles them" {
  tab = open_tab("/")
  expect hints(tab)[0].starts_with("Everything fits, and 2 cells could still go either way.")
  pick_tool(tab, "Edith")
  tab.click(cell("third_paternal", 9))
  expect hints(tab) == ["Everything fits, and just one explanation has the fewest switches."]
}

test "Show why goes round the clashes" {
  tab = open_tab("/")
  pick_tool(tab, "Both")
  tab.click(cell("first_third", 3))
  tab.click(cell("first_third", 8))
  expect hints(tab) == ["2 stretches clash with what's been entered."]
  tab.click("Show why")
  expect tab.is_visible("Stretch 3 of 9")
  tab.click("Show why")
  expect tab.is_visible("Stretch 8 of 9")
}

test "a cousin shows that the sides are the wrong way round, and nothing moves until she agrees" {
  tab = open_tab("/")
  choose_for_chromosome(tab, "Keep the filled-in colors as paint")
  choose_for_chromosome(tab, "Swap the two sides")
  expect lane(tab, "third_paternal")[2] == "Edith, painted"
  expect lane(tab, "third_maternal")[2] == "Tomás, painted"
  expect hints(tab)[1].ends_with("Swapping the two sides would mend 57 Mb.")
  tab.click("Swap them")
  expect lane(tab, "third_paternal")[2] == "Walter, painted" and not tab.is_visible("Swap them")
}

test "a swap is offered that mends a clash with a cousin" {
  tab = open_tab("/")
  choose_for_chromosome(tab, "Keep the filled-in colors as paint")
  choose_for_chromosome(tab, "Swap Walter with Edith")
  expect lane(tab, "checks").find("clashes") == 5
  expect hints(tab)[1].ends_with("Swapping Walter with Edith would mend 29 Mb.")
}

test "an offer says how much it mends, and speaks of no new clash if there's none" {
  tab = open_with_cousins([("Kay", :fathers_mother, 0, 40)])
  expect hints(tab)[1].ends_with("Swapping Walter with Edith would mend 40 Mb.")
}

test "an offer says what it would cost, and does just what it says" {
  tab = open_with_cousins([("Kay", :fathers_mother, 0, 40), ("Ruth", :fathers_father, 50, 60)])
  expect hints(tab)[1]
    .ends_with("Swapping Walter with Edith would mend 40 Mb and make 10 Mb clash.")
  offer = hints(tab)[1]
  tab.click(cell("checks", 3))
  tab.click("Halve")
  expect spans(tab)[2..4] == ["50–55 Mb", "55–60 Mb"] and hints(tab)[1] == offer
  expect lane(tab, "checks") == ["clashes", "fits", "fits", "fits", "fits"]
  tab.click("Swap them")
  expect lane(tab, "checks") == ["fits", "fits", "clashes", "clashes", "fits"]
  expect hints(tab) == ["2 stretches clash with what's been entered."]
}

test "a swap is offered that only saves switches" {
  tab = open_tab("/")
  choose_for_chromosome(tab, "Swap the two sides")

  // Swapping the sides back would do as well, but the cousins can't tell the two swaps apart.
  expect hints(tab)[0].ends_with("Swapping Walter with Edith would save 1 switch.")
}

test "an offer that a drag has made untrue isn't carried out" {
  tab = open_with_cousins([("Kay", :fathers_mother, 0, 40)])
  pick_tool(tab, "Edith")
  tab.hover(cell("first_paternal", 1))
  tab.pointer_down()
  tab.press_in("Swap them", "enter")
  tab.pointer_up()
  expect lane(tab, "checks") == ["fits", "fits"]
  expect lane(tab, "first_paternal") == ["Edith, painted", "Walter, painted"]
}

// Whether each megabase of chromosome 1 is shown to clash.
fn clashing_megabases(tab: BrowserTab) -> List<Bool> {
  var megabases = List<Bool>()
  ends = spans(tab).map(span => span.cut_text("–").1?.strip_suffix(" Mb")?.to_int())
  for i, check in lane(tab, "checks") {
    megabases.grow_by(
      (ends[i] else panic("a span has an end")) - megabases.size,
      check == "clashes",
    )
  }

  megabases
}

test "whatever tool is held down, Swap them does just what it says, or leaves the board alone" {
  set_time_limit(120s)
  tab = open_with_cousins([("Kay", :fathers_mother, 0, 40), ("Ruth", :fathers_father, 50, 60)])
  var swapped_with = List<(Text, Int)>()
  for tool in ["Inspect", "Split", "Edith", "Erase"] {
    for stretch in 1..=3 {
      pick_tool(tab, tool)
      tab.hover(cell("first_paternal", stretch))
      tab.pointer_down()
      (paint, before, said) =
        (lane(tab, "first_paternal"), clashing_megabases(tab), hints(tab).join(" "))
      tab.press_in("Swap them", "enter")
      tab.pointer_up()
      if lane(tab, "first_paternal") != paint {
        after = clashing_megabases(tab)
        changes = List.filled_by(249, at => (before[at], after[at]))
        mended = changes.count(change => change == (true, false))
        broken = changes.count(change => change == (false, true))
        expect said.ends_with("would mend {mended} Mb and make {broken} Mb clash.")
        swapped_with.push((tool, stretch))
      }

      while not tab.is_disabled("Undo") { tab.click("Undo") }
    }
  }

  // These are the drags that leave the offer true.
  expect swapped_with == [
    ("Inspect", 1), ("Inspect", 2), ("Inspect", 3),
    ("Split", 1), ("Split", 2), ("Split", 3),
    ("Edith", 2), ("Erase", 2),
  ]
}
