import test_tabs { css, open_tab, role }
import ./chromosome { Chromosome }
import ./helpers { cell, just, make_cousin, open_at, pick_tool }

with test_tabs

test "a sibling's shares add up what's shown on every chromosome" {
  tab = open_tab("/")
  tab.click("Family")
  tab.click("Start a blank family")
  tab.click("Cancel")
  expect tab.texts(css(".shares small")) == ["0.0% traced", "0.0% traced", "0.0% traced"]

  // Both copies of all the chromosomes come to 5,762 Mb. Chromosome 1 has 249, and 21 has 48.
  pick_tool(tab, "Dad's mom")
  tab.click(cell("second_paternal", 1))
  pick_tool(tab, "Both")
  tab.click(cell("second_third", 1))
  tab.click("Open chromosome 21")
  pick_tool(tab, "Mom's dad")
  tab.click(cell("second_maternal", 1))
  expect tab.texts(css("#shares-second li"))
    == ["Dad's dad 0.0%", "Dad's mom 4.3%", "Mom's dad 0.8%", "Mom's mom 0.0%"]
  expect tab.texts(css(".shares small")) == ["0.0% traced", "5.2% traced", "4.3% traced"]
  bar = tab.bounding_box(css("#shares-second .share-bar"))
  part = tab.bounding_box(css("#shares-second .share-bar .fathers_mother"))
  expect (100.0 * part.width / bar.width).to_fixed(1) == "4.3"
  tab.click("Nothing")
  expect tab.texts(css(".shares small")) == ["0.0% traced", "5.2% traced", "0.0% traced"]
}

test "at Likely, one short segment traces all of its copy" {
  var chromosome = Chromosome(249)
  chromosome.add_cousin(make_cousin("Kay", :grandparent(:fathers_father), 100, 110, just(:first)))
  tab = open_at(1, chromosome)
  expect tab.texts(css("#shares-first small")) == ["4.3% traced"]
  tab.click(role(:button, "Forced"))
  expect tab.texts(css("#shares-first small")) == ["0.2% traced"]
}

test "a guess is drawn, but doesn't count as traced" {
  tab = open_tab("/")
  without_guesses = tab.texts(css(".shares li"))
  tab.click("Best guess")
  expect tab.count(css("#thumbnail-1 .guessed")) == 2
  expect tab.texts(css(".shares li")) == without_guesses
}

test "a thumbnail draws each color at its stretch, in its own row" {
  tab = open_tab("/")
  tab.click("Nothing")
  expect tab.count(css("#thumbnail-1 rect:not(.blank)")) == 7
  expect tab.count(css(`#thumbnail-1 .fathers_father[x="54"][y="38"][width="29"]`)) == 1
  expect tab.count(css(`#thumbnail-1 .mothers_father[x="28"][y="7"][width="26"]`)) == 1
}

test "chromosome 2 is flagged until its sides are swapped" {
  tab = open_tab("/")
  expect tab.count(css(".thumbnail .danger")) == 1
  tab.click(css("#thumbnail-2"))
  expect tab.value("Chromosome") == "1"
  expect tab.count(css(".thumbnail[aria-current=true]#thumbnail-2")) == 1
  tab.click("Swap them")
  expect tab.count(css(".thumbnail .danger")) == 0
}
