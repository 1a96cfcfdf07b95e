import test_tabs
import ./helpers { enter_matches, hints, open_at }

const start_painting = "Pick a grandparent and paint a cell."
const not_entered = "Some matches aren't entered yet"

// Chromosome 22, with all its matches entered but for these blanks.
fn blank_at(blanks: [(Int, Int)]) -> Chromosome {
  var chromosome = Chromosome(51)
  enter_matches(edit chromosome, 0, 51, [:one, :one, :neither])
  for (from, to) in blanks { enter_matches(edit chromosome, from, to, [none; 3]) }
  chromosome
}

test "the hint overlooks a blank of up to 25 Mb at either end" with test_tabs {
  set_time_limit(120s)
  blanks: List<(Int, Int)> = each([(0, 17)], [(0, 25)], [(0, 17), (49, 51)])
  expect hints(open_at(22, blank_at(blanks)))[0].starts_with(start_painting)
}

test "the hint stays for a longer blank, split or not, and for one in the middle" with test_tabs {
  set_time_limit(120s)
  blanks: List<(Int, Int)> = each([(0, 26)], [(0, 13), (13, 26)], [(0, 17), (30, 31)])
  expect hints(open_at(22, blank_at(blanks)))[0].starts_with(not_entered)
}

test "the hint stays for a tip where just one pair's match is entered" with test_tabs {
  var chromosome = blank_at([(0, 17)])
  chromosome.enter_match(:first_second, :one, 0, 17)
  expect hints(open_at(22, chromosome))[0].starts_with(not_entered)
}

test "each tip is measured by itself, however it's split" {
  expect not lacks_matches(blank_at([(0, 25), (26, 51)]))
  expect not lacks_matches(blank_at([(0, 9), (9, 25), (26, 40), (40, 51)]))
  expect lacks_matches(blank_at([(25, 40), (40, 51)]))
  expect lacks_matches(blank_at([(0, 25), (25, 51)]))
}

test "a blank that stops short of the end isn't a tip" {
  expect lacks_matches(blank_at([(1, 17)])) and lacks_matches(blank_at([(40, 50)]))
}
