// An explanation picks one of the allowed assignments for each stretch of a chromosome. The
// simplest ones have the fewest switches, and Viterbi's algorithm finds them without trying each.
import ./assignment { Assignment, Held, assignment_count, keeps, switches_between }

part proofs/simplest

// The assignments that an explanation may pick for one stretch.
pub type Options = List<Assignment> where not it.is_empty()

// For each option of one stretch, the fewest switches between it and an end of the chromosome.
type Costs = List<Int> where it.size == assignment_count

pub data Simplest {
  switches: Int,
  example: List<Assignment>,           // One explanation that has just that many.
  contenders: List<List<Assignment>>,  // For each stretch, what any such explanation picks there.
}

// `held` has the copies that can't switch where each stretch begins.
pub spec fn is_explanation(options: [Options], held: [Held], picks: [Assignment]) -> Bool {
  picks.size == options.size == held.size and are_picks(options, held, picks)
}

// The start of an explanation.
pub spec fn are_picks(options: [Options], held: [Held], picks: [Assignment]) -> Bool {
  picks.size <= options.size == held.size
    and (every i in 0..picks.size { options[i].has(picks[i]) })
    and every i in 1..picks.size { keeps(held[i], picks[i - 1], picks[i]) }
}

// Every option can stand next to some option of each neighbor.
pub spec fn has_no_dead_end(options: [Options], held: [Held]) -> Bool {
  0 < options.size == held.size and every i in 1..options.size {
    all_lead_to(options[i - 1], held[i], options[i])
      and all_lead_to(options[i], held[i], options[i - 1])
  }
}

pub spec fn all_lead_to(picks: [Assignment], held: Held, neighbors: [Assignment]) -> Bool {
  every pick in picks {
    any other in neighbors { keeps(held, pick, other) }
  }
}

pub spec fn switches_in(picks: [Assignment]) -> Int {
  if picks.size < 2 { return 0 }
  last = picks.size - 1
  switches_in(picks[..last]) + switches_between(picks[last - 1], picks[last])
}

// Some explanation with just this many switches makes this pick for stretch i.
pub spec fn is_picked(
  options: [Options],
  held: [Held],
  switches: Int,
  i: Int,
  pick: Assignment,
) -> Bool {
  any picks: List<Assignment> {
    is_explanation(options, held, picks) and switches_in(picks) == switches and picks.get(i) == pick
  }
}

pub fn simplest(options: [Options], held: [Held]) -> Simplest {
  proved require has_no_dead_end(options, held)
  claim is_explanation(options, held, result.example)
    and switches_in(result.example) == result.switches
  claim result.contenders.size == options.size

  // No explanation has fewer switches, and every one that ties is among the contenders.
  claim every picks: List<Assignment> {
    if is_explanation(options, held, picks) { switches_in(picks) >= result.switches }
  }

  claim every picks: List<Assignment> {
    if is_explanation(options, held, picks) and switches_in(picks) == result.switches {
      every i in 0..options.size { result.contenders[i].has(picks[i]) }
    }
  }

  // Each contender really is picked by one that ties.
  claim every i in 0..options.size {
    every pick in result.contenders[i] { is_picked(options, held, result.switches, i, pick) }
  }

  behind = costs_from_start(options, held)
  ahead = costs_to_end(options, held)
  example = cheapest_walk(options, held, ahead)
  switches = ahead[0][example[0]]
  contenders = List.filled_by(options.size, i => {
    options[i].filter(pick => behind[i][pick] + ahead[i][pick] <= switches)
  })

  prove every picks: List<Assignment> {
    if is_explanation(options, held, picks) {
      switches <= switches_in(picks) and every i in 0..options.size {
        behind[i][picks[i]] + ahead[i][picks[i]] <= switches_in(picks)
      }
    }
  } by {
    costs_are_lower_bounds(options, held, behind, ahead, picks)
  }

  prove every i in 0..options.size {
    every pick in contenders[i] { is_picked(options, held, switches, i, pick) }
  } by {
    costs_are_reached(options, held, behind, ahead, i, pick)
  }

  Simplest { switches, example, contenders }
}

// The best pick for a neighboring stretch, given the costs from there on.
fn best_neighbor(pick: Assignment, held: Held, neighbors: Options, costs: Costs) -> Assignment {
  proved require any other in neighbors { keeps(held, pick, other) }
  claim neighbors.has(result) and keeps(held, pick, result)
  claim every other in neighbors {
    if keeps(held, pick, other) {
      switches_between(pick, result) + costs[result] <= switches_between(pick, other) + costs[other]
    }
  }

  var best: Assignment? = none, least = 0
  for other in neighbors {
    cost = switches_between(pick, other) + costs[other]
    if (best is none or cost < least) and keeps(held, pick, other) { (best, least) = (other, cost) }
  }

  best else panic("no option is a dead end")
}

// The costs for a stretch, from those of its neighbor.
fn costs_through(options: Options, held: Held, neighbors: Options, costs: Costs) -> Costs {
  proved require all_lead_to(options, held, neighbors)
  claim follows(result, options, held, neighbors, costs)

  var through: Costs = List.filled(assignment_count, 0)
  for pick in options {
    best = best_neighbor(pick, held, neighbors, costs)
    through[pick] = switches_between(pick, best) + costs[best]
  }

  through
}

fn costs_from_start(options: [Options], held: [Held]) -> List<Costs> {
  proved require has_no_dead_end(options, held)
  claim are_costs_from_start(options, held, result)

  var costs: List<Costs> = List.filled(options.size, List.filled(assignment_count, 0))
  for i in 1..options.size {
    costs[i] = costs_through(options[i], held[i], options[i - 1], costs[i - 1])
  }

  costs
}

fn costs_to_end(options: [Options], held: [Held]) -> List<Costs> {
  proved require has_no_dead_end(options, held)
  claim are_costs_to_end(options, held, result)

  var costs: List<Costs> = List.filled(options.size, List.filled(assignment_count, 0))
  for i in reverse 1..options.size {
    costs[i - 1] = costs_through(options[i - 1], held[i], options[i], costs[i])
  }

  costs
}

fn cheapest_walk(options: [Options], held: [Held], ahead: [Costs]) -> List<Assignment> {
  proved require has_no_dead_end(options, held) and are_costs_to_end(options, held, ahead)
  claim is_explanation(options, held, result) and switches_in(result) == ahead[0][result[0]]
  claim every other in options[0] { ahead[0][result[0]] <= ahead[0][other] }

  first = options[0].min_by(pick => ahead[0][pick]) else panic("a stretch always has an option")
  var picks: List<Assignment> = [first]
  for i in 1..options.size {
    invariant picks.size == i and are_picks(options, held, picks) and picks[0] == first
    invariant switches_in(picks) + ahead[i - 1][picks[i - 1]] == ahead[0][first]

    picks.push(best_neighbor(picks[i - 1], held[i], options[i], ahead[i]))
  }

  picks
}
