// What the tables of costs mean, and why no explanation can do better than they say.
part of simplest

// Each cost is the least that any of the neighbor's options would give.
spec fn follows(
  costs: Costs,
  options: Options,
  held: Held,
  neighbors: Options,
  beyond: Costs,
) -> Bool {
  every pick in options {
    (every other in neighbors {
      if keeps(held, pick, other) { costs[pick] <= switches_between(pick, other) + beyond[other] }
    })
      and any other in neighbors {
        keeps(held, pick, other) and costs[pick] == switches_between(pick, other) + beyond[other]
      }
  }
}

spec fn are_costs_from_start(options: [Options], held: [Held], costs: [Costs]) -> Bool {
  costs.size == options.size == held.size
    and costs.size > 0
    and (every pick: Assignment { costs[0][pick] == 0 })
    and every i in 1..costs.size {
      follows(costs[i], options[i], held[i], options[i - 1], costs[i - 1])
    }
}

spec fn are_costs_to_end(options: [Options], held: [Held], costs: [Costs]) -> Bool {
  costs.size == options.size == held.size
    and costs.size > 0
    and (every pick: Assignment { costs[costs.size - 1][pick] == 0 })
    and every i in 1..costs.size {
      follows(costs[i - 1], options[i - 1], held[i], options[i], costs[i])
    }
}

proof fn costs_are_lower_bounds(
  options: [Options],
  held: [Held],
  behind: [Costs],
  ahead: [Costs],
  picks: [Assignment],
) {
  require are_costs_from_start(options, held, behind) and are_costs_to_end(options, held, ahead)
  require is_explanation(options, held, picks)
  claim every i in 0..picks.size {
    behind[i][picks[i]] + ahead[i][picks[i]] <= switches_in(picks)
  }

  prove every i in 0..picks.size {
    behind[i][picks[i]] + ahead[i][picks[i]] <= switches_in(picks)
  } by {
    bounded_behind(options, held, behind, picks, i)
    bounded_ahead(options, held, ahead, picks, i)
  }
}

proof fn bounded_behind(
  options: [Options],
  held: [Held],
  behind: [Costs],
  picks: [Assignment],
  i: Int,
) {
  require are_costs_from_start(options, held, behind) and is_explanation(options, held, picks)
  require 0 <= i < picks.size
  claim behind[i][picks[i]] <= switches_in(picks[..i + 1])

  if i > 0 { bounded_behind(options, held, behind, picks, i - 1) }
}

proof fn bounded_ahead(
  options: [Options],
  held: [Held],
  ahead: [Costs],
  picks: [Assignment],
  i: Int,
) {
  require are_costs_to_end(options, held, ahead) and is_explanation(options, held, picks)
  require 0 <= i < picks.size
  decreases picks.size - i
  claim ahead[i][picks[i]] <= switches_in(picks) - switches_in(picks[..i + 1])

  if i + 1 < picks.size { bounded_ahead(options, held, ahead, picks, i + 1) }
}
