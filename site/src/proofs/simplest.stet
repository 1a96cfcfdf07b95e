// What the tables of costs mean, why no explanation can do better than they say, and why one does
// as well.
part of simplest

// Each cost is the least that any of the neighbor's options would give.
spec fn follows(
  costs: Costs,
  options: Options,
  held: Held,
  neighbors: Options,
  beyond: Costs,
) -> Bool {
  every pick in options {
    (every other in neighbors {
      if keeps(held, pick, other) { costs[pick] <= switches_between(pick, other) + beyond[other] }
    })
      and any other in neighbors {
        keeps(held, pick, other) and costs[pick] == switches_between(pick, other) + beyond[other]
      }
  }
}

spec fn are_costs_from_start(options: [Options], held: [Held], costs: [Costs]) -> Bool {
  costs.size == options.size == held.size
    and costs.size > 0
    and (every pick: Assignment { costs[0][pick] == 0 })
    and every i in 1..costs.size {
      follows(costs[i], options[i], held[i], options[i - 1], costs[i - 1])
    }
}

spec fn are_costs_to_end(options: [Options], held: [Held], costs: [Costs]) -> Bool {
  costs.size == options.size == held.size
    and costs.size > 0
    and (every pick: Assignment { costs[costs.size - 1][pick] == 0 })
    and every i in 1..costs.size {
      follows(costs[i - 1], options[i - 1], held[i], options[i], costs[i])
    }
}

proof fn costs_are_lower_bounds(
  options: [Options],
  held: [Held],
  behind: [Costs],
  ahead: [Costs],
  picks: [Assignment],
) {
  require are_costs_from_start(options, held, behind) and are_costs_to_end(options, held, ahead)
  require is_explanation(options, held, picks)
  claim every i in 0..picks.size {
    behind[i][picks[i]] + ahead[i][picks[i]] <= switches_in(picks)
  }

  prove every i in 0..picks.size {
    behind[i][picks[i]] + ahead[i][picks[i]] <= switches_in(picks)
  } by {
    bounded_behind(options, held, behind, picks, i)
    bounded_ahead(options, held, ahead, picks, i)
  }
}

proof fn bounded_behind(
  options: [Options],
  held: [Held],
  behind: [Costs],
  picks: [Assignment],
  i: Int,
) {
  require are_costs_from_start(options, held, behind) and is_explanation(options, held, picks)
  require 0 <= i < picks.size
  claim behind[i][picks[i]] <= switches_in(picks[..i + 1])

  if i > 0 { bounded_behind(options, held, behind, picks, i - 1) }
}

proof fn bounded_ahead(
  options: [Options],
  held: [Held],
  ahead: [Costs],
  picks: [Assignment],
  i: Int,
) {
  require are_costs_to_end(options, held, ahead) and is_explanation(options, held, picks)
  require 0 <= i < picks.size
  decreases picks.size - i
  claim ahead[i][picks[i]] <= switches_in(picks) - switches_in(picks[..i + 1])

  if i + 1 < picks.size { bounded_ahead(options, held, ahead, picks, i + 1) }
}

proof fn costs_are_reached(
  options: [Options],
  held: [Held],
  behind: [Costs],
  ahead: [Costs],
  i: Int,
  pick: Assignment,
) {
  require are_costs_from_start(options, held, behind) and are_costs_to_end(options, held, ahead)
  require 0 <= i < options.size and options[i].has(pick)
  claim any picks: List<Assignment> {
    is_explanation(options, held, picks)
      and switches_in(picks) == behind[i][pick] + ahead[i][pick]
      and picks.get(i) == pick
  }

  start = walk_up_to(options, held, behind, i, pick)
  whole = walk_on_from(options, held, ahead, start)
  prove is_explanation(options, held, whole) and whole[i] == pick
}

// The neighbor from which a pick got its cost.
spec fn cost_giver(
  pick: Assignment,
  cost: Int,
  held: Held,
  neighbors: Options,
  beyond: Costs,
) -> Assignment {
  neighbors.first_where(other => {
    keeps(held, pick, other) and cost == switches_between(pick, other) + beyond[other]
  }) else neighbors[0]
}

spec fn walk_up_to(
  options: [Options],
  held: [Held],
  behind: [Costs],
  i: Int,
  pick: Assignment,
) -> [Assignment] {
  require are_costs_from_start(options, held, behind)
  require 0 <= i < options.size and options[i].has(pick)
  decreases i
  claim result.size == i + 1 and result[i] == pick and are_picks(options, held, result)
  claim switches_in(result) == behind[i][pick]

  if i == 0 { return [pick] }
  previous = cost_giver(pick, behind[i][pick], held[i], options[i - 1], behind[i - 1])
  walk_up_to(options, held, behind, i - 1, previous) + [pick]
}

spec fn walk_on_from(
  options: [Options],
  held: [Held],
  ahead: [Costs],
  start: [Assignment],
) -> [Assignment] {
  require are_costs_to_end(options, held, ahead)
  require start.size > 0 and are_picks(options, held, start)
  decreases options.size - start.size
  claim is_explanation(options, held, result) and every i in 0..start.size { result[i] == start[i] }
  claim switches_in(result) == switches_in(start) + ahead[start.size - 1][start[start.size - 1]]

  i = start.size
  if i == options.size { return start }
  next = cost_giver(start[i - 1], ahead[i - 1][start[i - 1]], held[i], options[i], ahead[i])
  walk_on_from(options, held, ahead, start + [next])
}
