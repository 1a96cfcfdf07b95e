type FewOptions = List<Assignment> where 1 <= it.size <= 4
type FewStretches = List<FewOptions> where 1 <= it.size <= 5

fn every_explanation(options: [Options]) -> List<List<Assignment>> {
  var explanations: List<List<Assignment>> = [[]]
  for choices in options {
    explanations = explanations.flat_map(start => choices.map(pick => start + [pick]))
  }

  explanations
}

fn count_changed_bits(picks: [Assignment]) -> Int {
  var changes = 0
  for i in 1..picks.size {
    for bit in 0..6 {
      if ((picks[i - 1] >> bit) & 1) != ((picks[i] >> bit) & 1) { changes += 1 }
    }
  }

  changes
}

test "it agrees with trying every explanation" (stretches: FewStretches) {
  options: List<Options> = stretches.map(choices => copy choices)
  explanations = every_explanation(options)
  fewest = explanations.map(picks => count_changed_bits(picks)).min() else panic("there's one")
  best = explanations.filter(picks => count_changed_bits(picks) == fewest)

  found = simplest(options, options.map(_ => 0))
  expect found.switches == fewest
  expect best.has(found.example)
  for i, choices in options {
    expect found.contenders[i] == choices.filter(pick => best.any(picks => picks[i] == pick))
  }
}

test "a switch that's cheap now can cost more later" {
  found = simplest([[0b000000], [0b000001, 0b000110], [0b001110]], [0, 0, 0])
  expect found.switches == 3
  expect found.example == [0b000000, 0b000110, 0b001110]
}

test "a switch that could be on either side of a stretch leaves both options in contention" {
  expect simplest([[0], [0, 1, 2], [1]], [0, 0, 0]).contenders == [[0], [0, 1], [1]]
}

test "a held copy doesn't switch, even where that would be as cheap" {
  found = simplest([[0b00, 0b11], [0b01, 0b10]], [0, 0b01])
  expect found.switches == 1 and found.example == [0b00, 0b10]
}

test "a held copy doesn't switch, even where that would be cheaper" {
  options: List<Options> = [[0b000], [0b000, 0b111], [0b001, 0b110], [0b001]]
  expect simplest(options, [0, 0, 0, 0]).switches == 1
  expect simplest(options, [0, 0, 0b001, 0]).switches == 5
}
