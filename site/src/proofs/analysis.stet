// Why the explanations that simplest.stet chooses among are those of definitions.stet.
part of analysis

proof fn options_are_right(chromosome: Chromosome, held: [Held], ways: [Ways], options: [Options]) {
  require are_held(held, chromosome) and options.size == ways.size == held.size
  require every i in 0..ways.size { are_ways(ways[i], chromosome, i) }
  require every i in 0..ways.size {
    every way: Assignment {
      options[i].has(way) == (ways[i].is_empty() or ways[i].has(way))
    }
  }

  claim has_no_dead_end(options, held)
  claim every picks: List<Assignment> {
    explains(chromosome, picks) == is_explanation(options, held, picks)
  }

  prove every i in 0..ways.size { are_options(options[i], chromosome, i) } by {
    prove if not ways[i].is_empty() {
      ways[i].has(ways[i][0]) and is_allowed(chromosome, i, ways[i][0])
    }
  }

  prove every i in 1..options.size {
    all_lead_to(options[i - 1], held[i], options[i])
      and all_lead_to(options[i], held[i], options[i - 1])
  } by {
    neighbors_lead_on(chromosome, held, i, options[i - 1], options[i])
  }
}

spec fn are_options(options: Options, chromosome: Chromosome, i: Int) -> Bool {
  every way: Assignment {
    options.has(way) == (not is_possible(chromosome, i) or is_allowed(chromosome, i, way))
  }
}

proof fn neighbors_lead_on(
  chromosome: Chromosome,
  held: [Held],
  i: Int,
  left: Options,
  right: Options,
) {
  require are_held(held, chromosome) and 0 < i < held.size
  require are_options(left, chromosome, i - 1) and are_options(right, chromosome, i)
  claim all_lead_to(left, held[i], right) and all_lead_to(right, held[i], left)

  if not is_tied(chromosome, i) {
    prove every pick in left { keeps(held[i], pick, right[0]) }
    prove every pick in right { keeps(held[i], pick, left[0]) }
  } else {
    ties_lead_on(chromosome, i)
    if is_possible(chromosome, i) {
      allowed_lead_on(chromosome, held[i], i, left, right)
    } else {
      prove every pick: Assignment {
        left.has(pick) and right.has(pick) and keeps(held[i], pick, pick)
      }
    }
  }
}

proof fn allowed_lead_on(
  chromosome: Chromosome,
  held: Held,
  i: Int,
  left: Options,
  right: Options,
) {
  require is_tied(chromosome, i) and is_held_at(held, chromosome, i)
  require are_ways(left, chromosome, i - 1) and are_ways(right, chromosome, i)
  claim all_lead_to(left, held, right) and all_lead_to(right, held, left)

  ties_lead_on(chromosome, i)
  prove every pick in left {
    any other in right { keeps(held, pick, other) }
  } by {
    prove is_allowed(chromosome, i - 1, pick)
    prove every other: Assignment {
      if is_allowed(chromosome, i, other) and can_meet(chromosome, i, pick, other) {
        right.has(other) and keeps(held, pick, other)
      }
    }
  }

  prove every pick in right {
    any other in left { keeps(held, pick, other) }
  } by {
    prove is_allowed(chromosome, i, pick)
    prove every other: Assignment {
      if is_allowed(chromosome, i - 1, other) and can_meet(chromosome, i, other, pick) {
        left.has(other) and keeps(held, pick, other)
      }
    }
  }
}
