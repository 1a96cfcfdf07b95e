// Why the two passes over the stretches find just what definitions.stet calls allowed.
part of ties

pub spec fn are_suiting(
  found: [Assignment],
  ways: [Assignment],
  held: Held,
  neighbors: [Assignment],
) -> Bool {
  every way: Assignment {
    found.has(way)
      == (ways.has(way) and (held == 0 or any other in neighbors { keeps(held, way, other) }))
  }
}

spec fn suit_behind(ways: [Ways], alone: [Ways], held: [Held]) -> Bool {
  0 < ways.size
    and ways.size == alone.size == held.size
    and ways[0] == alone[0]
    and every i in 1..ways.size { are_suiting(ways[i], alone[i], held[i], ways[i - 1]) }
}

pub spec fn suit_ahead(ways: [Ways], alone: [Ways], held: [Held]) -> Bool {
  0 < ways.size
    and ways.size == alone.size == held.size
    and ways[ways.size - 1] == alone[ways.size - 1]
    and every i in 1..ways.size { are_suiting(ways[i - 1], alone[i - 1], held[i], ways[i]) }
}

proof fn behind_is_right(
  chromosome: Chromosome,
  alone: [Ways],
  held: [Held],
  ways: [Ways],
  i: Int,
) {
  require are_ways_alone(alone, chromosome) and are_held(held, chromosome)
  require suit_behind(ways, alone, held) and 0 <= i < ways.size
  claim every way: Assignment { ways[i].has(way) == fits_behind(chromosome, i, way) }

  if i > 0 { behind_is_right(chromosome, alone, held, ways, i - 1) }
}

proof fn ahead_is_right(chromosome: Chromosome, alone: [Ways], held: [Held], ways: [Ways], i: Int) {
  require are_ways_alone(alone, chromosome) and are_held(held, chromosome)
  require suit_ahead(ways, alone, held) and 0 <= i < ways.size
  decreases ways.size - i
  claim every way: Assignment { ways[i].has(way) == fits_ahead(chromosome, i, way) }

  if i + 1 < ways.size { ahead_is_right(chromosome, alone, held, ways, i + 1) }
}
