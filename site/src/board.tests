import json
import random
import test_tabs { BoundingBox, css, open_tab }
import ./cousin { Comparison, Line }
import ./family { Grandparent, Sibling }
import ./helpers {
  blank_family, cell, lane, make_cousin, open_touch_screen, open_with_cousins, pick_tool, saved,
  spans,
}
import ./study { Study }

with test_tabs

const left_out = ", with the paint and matches of clashing stretches left out"

test "the board shows the invented family's matches" {
  tab = open_tab("/")
  expect tab.texts(css("#summary")) == ["9 stretches · at least 8 switches"]
  expect spans(tab)[..3] == ["0–28 Mb", "28–54 Mb", "54–83 Mb"]
  expect tab.texts(css("#lane-first_second .cell"))
    == ["One", "Both", "Both", "One", "Neither", "Neither", "One", "Both", "Both"]
  expect tab.texts(css("#lane-first_third .cell"))
    == ["Neither", "Neither", "One", "Both", "Both", "One", "Neither", "Neither", "One"]
  expect tab.texts(css("#lane-second_third .cell"))
    == ["One", "Neither", "One", "One", "Neither", "One", "One", "Neither", "One"]
  expect lane(tab, "checks").all(check => check == "fits")
}

test "each cell says which grandparent it has, and why" {
  tab = open_tab("/")
  expect lane(tab, "third_paternal") == [
    "Edith, forced", "Edith, forced", "Walter, painted", "Walter, likely", "Walter, likely",
    "Walter, forced", "Walter, likely", "Walter, likely", "open",
  ]
  expect tab.count(css("#lane-third_paternal .fathers_mother.forced")) == 2
  expect lane(tab, "second_maternal")[..4]
    == ["Inés, forced", "Tomás, forced", "Tomás, forced", "Tomás, likely"]
}

test "the board is filled in only as far as is asked" {
  tab = open_tab("/")
  tab.click("Nothing")
  expect tab.count(css(".copies .open")) == 54 - 7
  tab.click("Forced")
  expect tab.count(css(".copies .open")) == 54 - 7 - 14
  tab.click("Likely")
  expect tab.count(css(".copies .open")) == 2
  expect tab.count(css(".copies .switch")) == 7
  tab.click("Best guess")
  expect tab.count(css(".copies .open")) == 0
  expect tab.count(css(".copies .switch")) == 8
}

test "a cell is drawn where its stretch is" {
  tab = open_tab("/")
  track = tab.bounding_box(css("#lane-second_paternal"))
  cell = tab.bounding_box(css("#lane-second_paternal .switch"))
  expect ((cell.x - track.x) / track.width * 249.0).round() == 112.0
  expect (cell.width / track.width * 249.0).round() == 34.0
}

// Chromosome 1 has ten stretches of 1 Mb, where two pairs' ends disagree, and then one at 220–226.
fn with_thin_stretches() -> Study {
  var study = blank_family()
  edit chromosome = study.chromosomes[0]
  for from in [10, 50, 90, 130, 170] {
    chromosome.enter_match(:first_second, :one, from, from + 20)
    chromosome.enter_match(:first_third, :one, from + 1, from + 21)
  }

  chromosome.enter_match(:second_third, :one, 220, 226)
  study
}

fn lines_up(one: BoundingBox, other: BoundingBox) -> Bool {
  (one.x - other.x).abs() < 0.1 and (one.width - other.width).abs() < 0.1
}

test "on a phone, a tap paints the cell that's under it, even after ten thin ones" {
  set_time_limit(120s)
  tab = open_touch_screen()
  for width in [390, 320] {
    tab.store(:local, "study", json.encode(with_thin_stretches()))
    tab.resize(width, 800)
    pick_tool(tab, "Walter")
    tapped = css(`#lane-first_paternal [aria-label^="220–226 Mb"]`)
    tab.tap(tapped)
    painted =
      saved(tab).chromosomes[0].stretches.filter(it => it.paint.any(color => color is not none))
    expect painted.map(it => (it.from, it.to)) == [(220, 226)]
    expect tab.name_of(tapped) == "220–226 Mb: Walter, painted"
    expect lines_up(tab.bounding_box(css(".columns-layer .is-selected")), tab.bounding_box(tapped))
    expect tab.name_of(cell("first_paternal", 2)) == "10–11 Mb: Walter, likely"
    tab.tap(cell("first_paternal", 2))
    expect lane(tab, "first_paternal")[..3]
      == ["Walter, likely", "Walter, painted", "Walter, likely"]
  }
}

test "at any width, each cell and outline is at its place on the ruler, and no wider" {
  set_time_limit(120s)
  tab = open_tab("/")
  var rng = random.new(1)
  for longest in [1, 2, 5, 60] {
    var study = scribbled(longest), position = 0
    while position < 249 {
      position += 1 + rng.below(longest)
      study.chromosomes[0].split(position)
    }

    tab.store(:local, "study", json.encode(study))
    stretches = study.chromosomes[0].stretches
    for width in [320, 321 + rng.below(320), 641, 642 + rng.below(1400)] {
      tab.resize(width, 800)
      ruler = tab.bounding_box(css(".ruler .track"))
      scale = ruler.width / 249.0
      boxes = tab.bounding_boxes(css(".board .cell, .columns-layer span"))
      expect boxes.size == 12 * stretches.size
      for i, box in boxes {
        stretch = stretches[i % stretches.size]
        place = BoundingBox {
          ..box,
          x: ruler.x + F64(stretch.from) * scale,
          width: F64(stretch.length()) * scale,
        }

        expect lines_up(box, place) and box.width >= 1.0
      }
    }
  }
}

test "the ruler's numbers and handles stand at their positions" {
  tab = open_tab("/")
  track = tab.bounding_box(css("#lane-checks"))
  for (target, position) in [(css(".tick", text: "200"), 200.0), (css("#boundary-3"), 83.0)] {
    box = tab.bounding_box(target)
    expect ((box.x + box.width / 2.0 - track.x) / track.width * 249.0).round() == position
  }
}

test "another chromosome can be opened" {
  tab = open_tab("/")
  tab.type("Chromosome", "Chromosome 21")
  expect spans(tab).last() is some(last) and last.ends_with("–48 Mb")
}

test "the count of switches says that it leaves clashes out, until they're mended" {
  tab = open_tab("/")
  tab.type("Chromosome", "Chromosome 2")
  expect tab.count(css(".copies .switch")) == 13
  expect tab.texts(css("#summary")) == ["14 stretches · at least 8 switches{left_out}"]
  expect tab.has_text(css(".hint.is-swap"), "Swapping the two sides would mend 124 Mb.")
  tab.click("Swap them")
  expect tab.texts(css("#summary")) == ["14 stretches · at least 13 switches"]
}

test "it says so too when no switch is needed" {
  tab = open_with_cousins([("Kay", :fathers_father, 0, 40), ("Ruth", :fathers_mother, 50, 60)])
  expect tab.texts(css("#summary")) == ["4 stretches · no switch needed{left_out}"]
  tab.click("Remove Ruth, 50–60 Mb")
  expect tab.texts(css("#summary")) == ["2 stretches · no switch needed"]
}

test "the board doesn't move when a stroke makes the line longer" {
  set_time_limit(120s)
  tab = open_tab("/")
  pick_tool(tab, "Both")
  for width in [320, 360, 600, 768, 900, 1100, 1280, 1600] {
    tab.resize(width, 1200)
    top = tab.bounding_box(css(".board")).y
    tab.click(cell("first_third", 3))
    expect tab.has_text(css("#summary"), left_out) and tab.bounding_box(css(".board")).y == top
    tab.click("Undo")
  }
}

// Four stretches with some paint, and a cousin over three of them.
fn scribbled(seed: Int) -> Study {
  var rng = random.new(seed), study = Study.blank()
  edit chromosome = study.chromosomes[0]
  for position in [10, 20, 30] { chromosome.split(position) }
  for _ in 0..8 {
    color = Grandparent.all[rng.below(4)]
    chromosome.set_paint(rng.below(4), Sibling.all[rng.below(3)].strand(color.side), color)
  }

  line = if rng.chance(0.5) { Line.side(:paternal) } else { :grandparent(:fathers_father) }
  comparisons = [Comparison.matches, Comparison.all[rng.below(3)], :not_compared]
  chromosome.add_cousin(make_cousin("Kay", line, 0, 30, comparisons))
  study
}

test "the line counts the best guess's switches, or else says that clashes are left out" {
  set_time_limit(120s)
  tab = open_tab("/")
  tab.click("Best guess")
  for seed in 0..60 {
    tab.store(:local, "study", json.encode(scribbled(seed)))
    line = tab.texts(css("#summary"))[0]
    drawn = tab.count(css(".copies .switch"))
    if lane(tab, "checks").has("clashes") {
      expect line.ends_with(left_out)
    } else if drawn == 0 {
      expect line == "4 stretches · no switch needed"
    } else {
      expect line == "4 stretches · at least {drawn.with_noun("switch", "switches")}"
    }
  }
}
