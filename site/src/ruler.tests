import json
import random
import test_tabs { BrowserTab, css, open_tab }
import ./chromosome { Chromosome }
import ./helpers {
  blank_family, cell, lane, make_cousin, open_at, open_touch_screen, point_at_position, saved,
  spans,
}

with test_tabs

// Points at the row of handles on chromosome 1.
fn point_at_ruler(tab: BrowserTab, megabases: F64) {
  ruler = css(".ruler .track")
  tab.point_at(ruler, tab.bounding_box(ruler).width * megabases / 249.0, 28.0)
}

fn readouts(tab: BrowserTab) -> List<Text> { tab.texts(css(".readout")) }

test "a boundary is dragged by its handle, as far as the next one" {
  tab = open_tab("/")
  tab.click(cell("checks", 4))
  tab.hover(css("#boundary-3"))
  tab.pointer_down()
  point_at_position(tab, 95.5)
  expect spans(tab)[2..4] == ["54–95 Mb", "95–112 Mb"] and tab.is_visible("Stretch 4 of 9")
  point_at_position(tab, 200.0)
  tab.pointer_up()
  expect spans(tab)[2..4] == ["54–111 Mb", "111–112 Mb"] and tab.is_visible("Stretch 4 of 9")
  expect tab.is_disabled("Halve")
  tab.click("Undo")
  expect spans(tab)[2] == "54–83 Mb" and tab.is_disabled("Undo")
}

test "the end of a cousin's segment can't be moved or joined away" {
  tab = open_tab("/")
  tab.drag(css("#boundary-1"), cell("first_second", 2))
  expect spans(tab)[0] == "0–28 Mb"
  expect tab.is_visible("Lucía Soler's segment ends here, so edit that to move it.")
  expect tab.is_disabled("Stretch to, in Mb") and tab.is_disabled("Join next")
}

test "a click on a handle, by a hand that shakes, doesn't move its boundary" {
  tab = open_tab("/")
  tab.point_at(css("#boundary-3"), 3.0, 10.0)
  tab.pointer_down()
  tab.point_at(css("#boundary-3"), 3.0, 11.0)
  tab.pointer_up()
  expect spans(tab)[3] == "83–112 Mb" and tab.is_disabled("Undo")
}

test "a boundary moves as far as the pointer does, wherever its handle is held" {
  set_time_limit(120s)
  tab = open_tab("/")
  ruler = css(".ruler .track")
  scale = tab.bounding_box(ruler).width / 249.0
  for grip in [-8.0, 0.0, 8.0] {
    for (distance, expected) in [(-5.4, 78), (-0.4, 83), (0.4, 83), (5.4, 88)] {
      tab.point_at(ruler, 83.0 * scale + grip, 28.0)
      tab.pointer_down()
      tab.point_at(ruler, (83.0 + distance) * scale + grip, 28.0)
      expect tab.texts(css(".is-held .readout")) == ["{expected} Mb"]
      tab.press("escape")
      tab.pointer_up()
    }
  }
}

test "each of two handles that overlap is dragged from its own middle" {
  set_time_limit(120s)
  for end in [103, 101] {
    var chromosome = Chromosome(249)
    chromosome.enter_match(:first_second, :one, 100, end)
    tab = open_at(1, chromosome)
    for (held, distance, grown) in [(100, -14.2, "86–{end} Mb"), (end, 14.2, "100–{end + 14} Mb")] {
      point_at_ruler(tab, F64(held))
      expect readouts(tab) == ["{held} Mb"]
      tab.pointer_down()
      point_at_ruler(tab, F64(held) + distance)
      tab.pointer_up()
      expect spans(tab)[1] == grown and lane(tab, "first_second")[1] == "one copy"
      tab.click("Undo")
    }
  }
}

test "away from the handles, no boundary is named or moved" {
  tab = open_tab("/")
  point_at_ruler(tab, 83.0)
  expect readouts(tab) == ["83 Mb"]
  point_at_ruler(tab, 90.0)
  expect readouts(tab).is_empty()
  tab.pointer_down()
  point_at_ruler(tab, 100.0)
  tab.pointer_up()
  expect tab.is_disabled("Undo")
}

test "however handles crowd, the nearest boundary is the one that's named, and the one that moves" {
  set_time_limit(300s)
  tab = open_touch_screen()
  ruler = css(".ruler .track")
  for seed in 0..24 {
    // Five boundaries are 1 to 4 Mb apart, and Kay's segment ends at one of them.
    var rng = random.new(seed), study = blank_family(), places: List<Int> = [30 + rng.below(170)]
    for i in 0..4 { places.push(places[i] + 1 + rng.below(4)) }
    for place in places { study.chromosomes[0].split(place) }
    pinned = places[rng.below(5)]
    study.chromosomes[0].add_cousin(make_cousin("Kay", :side(:paternal), 0, pinned, [:matches; 3]))
    tab.store(:local, "study", json.encode(study))
    tab.reload()
    tab.resize([320, 390, 800, 1280][seed % 4], 900)

    // The pointer is never halfway between two.
    aim = F64(places[rng.below(5)]) + [-1.6, -0.6, -0.4, 0.0, 0.4, 0.6, 1.6][rng.below(7)]
    nearest = places.min_by(place => (F64(place) - aim).abs()) else panic("there are five")
    target = aim + if rng.chance(0.5) { 8.5 } else { -8.5 }
    if rng.chance(0.5) {
      point_at_ruler(tab, aim)
      expect readouts(tab) == ["{nearest} Mb"]
      tab.pointer_down()
      point_at_ruler(tab, target)
      if nearest != pinned { expect readouts(tab) == tab.texts(css(".is-held .readout")) }
      tab.pointer_up()
    } else {
      scale = tab.bounding_box(ruler).width / 249.0
      tab.finger_down(ruler, aim * scale, 28.0)
      tab.finger_move(ruler, target * scale, 28.0)
      tab.finger_up()
    }

    var expected = copy study.chromosomes[0]
    expected.move_boundary(expected.index_at(nearest), nearest + if target > aim { 8 } else { -8 })
    expect saved(tab).chromosomes[0] == expected
    expect tab.is_visible("Kay's segment ends here, so edit that to move it.")
      == (nearest == pinned)
  }
}
