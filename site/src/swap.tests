import ./cousin { Line }
import ./helpers { clashes, just, make_cousin, with_cousins }

// The first two siblings share their paternal copy over both halves, and only the first is painted.
fn painted() -> Chromosome {
  var chromosome = Chromosome(100)
  chromosome.enter_match(:first_second, :one, 0, 100)
  chromosome.split(50)
  chromosome.set_paint(0, :first_paternal, :fathers_father)
  chromosome.set_paint(0, :second_paternal, :fathers_father)
  chromosome.set_paint(0, :first_maternal, :mothers_mother)
  chromosome
}

fn painted_with_ruth(line: Line, from: Int, to: Int) -> Chromosome {
  var chromosome = painted()
  chromosome.add_cousin(make_cousin("Ruth", line, from, to, [:matches, :matches, :not_compared]))
  chromosome
}

test "a swap moves the paint, and leaves blank cells blank" {
  expect Swap.within(:paternal).applied(painted()).stretches[0].paint
    == [:fathers_mother, :mothers_mother, :fathers_mother, none, none, none]
  expect Swap { sides: true }.applied(painted()).stretches[0].paint
    == [:fathers_mother, :mothers_father, none, :mothers_father, none, none]
}

test "no swap is offered without a cousin, or when the cousin agrees" {
  expect best_swap(painted()) is none
  expect best_swap(painted_with_ruth(:grandparent(:fathers_father), 0, 50)) is none
}

test "a cousin on the mother's side shows that the shared color is maternal" {
  expect best_swap(painted_with_ruth(:side(:maternal), 0, 50))
    == Improvement { swap: Swap { sides: true }, mended: 50, broken: 0, switches: 0 }
}

test "a cousin beyond the paint shows a swap by the switches that it saves" {
  expect best_swap(painted_with_ruth(:grandparent(:fathers_mother), 50, 100))
    == Improvement { swap: Swap { paternal: true }, mended: 0, broken: 0, switches: 2 }
}

test "whichever way a painting was swapped, the cousins bring it back" (mistake: Swap) {
  var right = painted_with_ruth(:grandparent(:fathers_father), 0, 50)
  line = Line.grandparent(:mothers_mother)
  right.add_cousin(make_cousin("Nico", line, 0, 50, [:matches, :differs, :not_compared]))
  wrong = mistake.applied(right)
  expect (best_swap(wrong)?.swap else Swap {}).applied(wrong) == right
}

test "each of the seven swaps is tried, once" (swap: Swap) {
  expect swaps.count(other => other == swap) == if swap == Swap {} { 0 } else { 1 }
}

// Two cousins tie 0–30 Mb together, and the matches there rule them out, whatever is painted.
fn with_long_clash(length: Int) -> Chromosome {
  var chromosome = Chromosome(length)
  chromosome.enter_match(:first_second, :both, 0, 10)
  chromosome.enter_match(:first_second, :neither, 20, 30)
  chromosome.set_paint(1, :third_paternal, :fathers_father)
  chromosome.add_cousin(make_cousin("Kay", :side(:paternal), 0, 30, just(:first)))
  chromosome.add_cousin(make_cousin("Kay", :side(:paternal), 0, 30, just(:second)))
  chromosome.add_cousin(make_cousin("Kay", :grandparent(:fathers_father), 10, 20, just(:third)))
  chromosome
}

test "no swap is offered that only hides a long clash behind a new, short one" {
  chromosome = with_long_clash(30)
  expect clashes(chromosome) == [true, true, true]
  expect clashes(Swap.within(:paternal).applied(chromosome)) == [false, true, false]
  expect best_swap(chromosome) is none
}

test "nor is such a swap offered when it mends another clash too" {
  var chromosome = with_long_clash(40)
  chromosome.add_cousin(make_cousin("Kay", :grandparent(:fathers_father), 30, 40, just(:third)))
  chromosome.set_paint(3, :third_paternal, :fathers_mother)
  expect clashes(chromosome) == [true, true, true, true]
  expect clashes(Swap.within(:paternal).applied(chromosome)) == [false, true, false, false]
  expect best_swap(chromosome)
    == Improvement { swap: Swap { sides: true }, mended: 10, broken: 0, switches: 0 }
}

test "no swap is offered that only saves a switch by moving a clash on top of it" {
  var chromosome = Chromosome(30)
  chromosome.set_paint(0, :first_paternal, :fathers_father)
  chromosome.set_paint(0, :first_maternal, :mothers_father)
  chromosome.add_cousin(make_cousin("Kay", :grandparent(:fathers_father), 0, 10, just(:first)))
  chromosome.add_cousin(make_cousin("Kay", :grandparent(:fathers_mother), 20, 30, just(:first)))
  chromosome.set_paint(0, :second_maternal, :mothers_father)
  chromosome.set_paint(1, :second_maternal, :mothers_mother)
  expect clashes(chromosome) == [false, false, true]
  expect clashes(Swap.within(:paternal).applied(chromosome)) == [true, false, false]
  expect best_swap(chromosome) is none
}

test "splitting a short clash doesn't bring on a swap that makes a longer one" {
  var chromosome =
    with_cousins([("Kay", :fathers_father, 0, 40), ("Ruth", :fathers_mother, 50, 60)])
  expect best_swap(chromosome) is none
  chromosome.split(55)
  expect clashes(chromosome) == [false, false, true, true, false]
  expect best_swap(chromosome) is none
}

test "a swap is offered that mends more than it breaks, however that's split" {
  var chromosome =
    with_cousins([("Kay", :fathers_mother, 0, 40), ("Ruth", :fathers_father, 50, 60)])
  offer = best_swap(chromosome)
  expect offer == Improvement { swap: Swap.within(:paternal), mended: 40, broken: 10, switches: 0 }
  for position in [52, 55, 58] {
    chromosome.split(position)
    expect best_swap(chromosome) == offer
  }

  swapped = Swap.within(:paternal).applied(chromosome)
  expect clashes(swapped) == [false, false, true, true, true, true, false]
  expect best_swap(swapped) is none
}

test "no swap is offered that breaks as much as it mends" {
  var chromosome =
    with_cousins([("Kay", :fathers_father, 0, 20), ("Ruth", :fathers_mother, 50, 70)])
  chromosome.split(60)
  expect best_swap(chromosome) is none
}
