// What the tables of costs mean, and why no explanation can do better than they say.
part of simplest

// Each cost is the least that any of the neighbor's options would give.
spec fn follows(costs: Costs, options: Options, neighbor: Costs) -> Bool {
  every pick: Assignment {
    (every other in options {
      costs[pick] <= switches_between(pick, other) + neighbor[other]
    })
      and any other in options {
        costs[pick] == switches_between(pick, other) + neighbor[other]
      }
  }
}

spec fn are_costs_from_start(options: [Options], costs: [Costs]) -> Bool {
  costs.size == options.size
    and costs.size > 0
    and (every pick: Assignment { costs[0][pick] == 0 })
    and every i in 1..costs.size { follows(costs[i], options[i - 1], costs[i - 1]) }
}

spec fn are_costs_to_end(options: [Options], costs: [Costs]) -> Bool {
  costs.size == options.size
    and costs.size > 0
    and (every pick: Assignment { costs[costs.size - 1][pick] == 0 })
    and every i in 1..costs.size { follows(costs[i - 1], options[i], costs[i]) }
}

proof fn costs_are_lower_bounds(
  options: [Options],
  behind: [Costs],
  ahead: [Costs],
  picks: [Assignment],
) {
  require are_costs_from_start(options, behind) and are_costs_to_end(options, ahead)
  require is_explanation(options, picks)
  claim every i in 0..picks.size {
    behind[i][picks[i]] + ahead[i][picks[i]] <= switches_in(picks)
  }

  prove every i in 0..picks.size {
    behind[i][picks[i]] + ahead[i][picks[i]] <= switches_in(picks)
  } by {
    bounded_behind(options, behind, picks, i)
    bounded_ahead(options, ahead, picks, i)
  }
}

proof fn bounded_behind(options: [Options], behind: [Costs], picks: [Assignment], i: Int) {
  require are_costs_from_start(options, behind) and is_explanation(options, picks)
  require 0 <= i < picks.size
  claim behind[i][picks[i]] <= switches_in(picks[..i + 1])

  if i > 0 { bounded_behind(options, behind, picks, i - 1) }
}

proof fn bounded_ahead(options: [Options], ahead: [Costs], picks: [Assignment], i: Int) {
  require are_costs_to_end(options, ahead) and is_explanation(options, picks)
  require 0 <= i < picks.size
  decreases picks.size - i
  claim ahead[i][picks[i]] <= switches_in(picks) - switches_in(picks[..i + 1])

  if i + 1 < picks.size { bounded_ahead(options, ahead, picks, i + 1) }
}
