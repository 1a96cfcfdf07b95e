// The chromosome is 64 Mb long, so that each of these shares is exact.
fn split_at(positions: [Int]) -> Chromosome {
  var chromosome = Chromosome(64)
  for position in positions { chromosome.split(position) }
  chromosome
}

fn share_of(megabases: F64) -> F64 { megabases / 64.0 }

test "a position is rounded down, and stops at either end" {
  expect [-3.0, 0.0, 13.75, 64.0, 70.0].map(it => position_at(share_of(it), split_at([])))
    == [0, 0, 13, 64, 64]
}

test "a distance is rounded toward zero" {
  expect [-70.0, -13.75, -0.75, 0.75, 13.75].map(it => distance_of(share_of(it), split_at([])))
    == [-64, -13, 0, 0, 13]
}

test "the nearest boundary is never an end of the chromosome, and the first wins a tie" {
  chromosome = split_at([20, 21, 40])
  expect [0.0, 20.5, 20.75, 31.0, 64.0].map(it => nearest_boundary(share_of(it), chromosome))
    == [1, 1, 2, 3, 3]
  expect nearest_boundary(0.5, split_at([])) is none
}
