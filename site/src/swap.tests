import ./cousin { Comparison, Cousin, Line }

// The first two siblings share their paternal copy over both halves, and only the first is painted.
fn painted() -> Chromosome {
  var chromosome = Chromosome(100)
  chromosome.enter_match(:first_second, :one, 0, 100)
  chromosome.split(50)
  chromosome.set_paint(0, :first_paternal, :fathers_father)
  chromosome.set_paint(0, :second_paternal, :fathers_father)
  chromosome.set_paint(0, :first_maternal, :mothers_mother)
  chromosome
}

fn with_cousin(line: Line, from: Int, to: Int) -> Chromosome {
  var chromosome = painted()
  comparisons = [Comparison.matches, :matches, :not_compared]
  chromosome.add_cousin(Cousin { name: "Ruth", line, from, to, comparisons })
  chromosome
}

test "a swap moves the paint, and leaves blank cells blank" {
  expect Swap.within(:paternal).applied(painted()).stretches[0].paint
    == [:fathers_mother, :mothers_mother, :fathers_mother, none, none, none]
  expect Swap { sides: true }.applied(painted()).stretches[0].paint
    == [:fathers_mother, :mothers_father, none, :mothers_father, none, none]
}

test "no swap is offered without a cousin, or when the cousin agrees" {
  expect best_swap(painted()) is none
  expect best_swap(with_cousin(:grandparent(:fathers_father), 0, 50)) is none
}

test "a cousin on the mother's side shows that the shared color is maternal" {
  expect best_swap(with_cousin(:side(:maternal), 0, 50))
    == Improvement { swap: Swap { sides: true }, clashes: 1, switches: 0 }
}

test "a cousin beyond the paint shows a swap by the switches that it saves" {
  expect best_swap(with_cousin(:grandparent(:fathers_mother), 50, 100))
    == Improvement { swap: Swap { paternal: true }, clashes: 0, switches: 2 }
}

test "whichever way a painting was swapped, the cousins bring it back" (mistake: Swap) {
  var right = with_cousin(:grandparent(:fathers_father), 0, 50)
  comparisons = [Comparison.matches, :differs, :not_compared]
  line = Line.grandparent(:mothers_mother)
  right.add_cousin(Cousin { name: "Nico", line, from: 0, to: 50, comparisons })
  wrong = mistake.applied(right)
  expect (best_swap(wrong)?.swap else Swap {}).applied(wrong) == right
}

test "each of the seven swaps is tried, once" (swap: Swap) {
  expect swaps.count(other => other == swap) == if swap == Swap {} { 0 } else { 1 }
}

test "no swap is offered that only hides a long clash behind a new, short one" {
  var chromosome = Chromosome(30)
  chromosome.enter_match(:first_second, :both, 0, 10)
  chromosome.enter_match(:first_second, :neither, 20, 30)
  chromosome.set_paint(1, :third_paternal, :fathers_father)
  for sibling in 0..3 {
    var comparisons = [Comparison.not_compared; 3]
    comparisons[sibling] = :matches
    chromosome.add_cousin(
      if sibling < 2 {
        Cousin { name: "Kay", line: :side(:paternal), from: 0, to: 30, comparisons }
      } else {
        Cousin { name: "Ruth", line: :grandparent(:fathers_father), from: 10, to: 20, comparisons }
      }
    )
  }

  expect analyze(chromosome).clash_count() == 3
  expect analyze(Swap.within(:paternal).applied(chromosome)).clash_count() == 1
  expect best_swap(chromosome) is none
}
