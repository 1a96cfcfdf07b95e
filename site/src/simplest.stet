// An explanation picks one of the allowed assignments for each stretch of a chromosome. The
// simplest ones have the fewest switches, and Viterbi's algorithm finds them without trying each.
import ./assignment { Assignment, assignment_count, switches_between }

part proofs/simplest

// The assignments that an explanation may pick for one stretch.
pub type Options = List<Assignment> where not it.is_empty()

// For each assignment of one stretch, the fewest switches between it and an end of the chromosome.
type Costs = List<Int> where it.size == assignment_count

pub data Simplest {
  switches: Int,
  example: List<Assignment>,           // One explanation that has just that many.
  contenders: List<List<Assignment>>,  // For each stretch, what any such explanation picks there.
}

pub spec fn is_explanation(options: [Options], picks: [Assignment]) -> Bool {
  picks.size == options.size and every i in 0..picks.size { options[i].has(picks[i]) }
}

pub spec fn switches_in(picks: [Assignment]) -> Int {
  if picks.size < 2 { return 0 }
  last = picks.size - 1
  switches_in(picks[..last]) + switches_between(picks[last - 1], picks[last])
}

pub fn simplest(options: [Options]) -> Simplest {
  require not options.is_empty()
  claim is_explanation(options, result.example) and switches_in(result.example) == result.switches
  claim result.contenders.size == options.size

  // No explanation has fewer switches, and every one that ties is among the contenders.
  claim every picks: List<Assignment> {
    if is_explanation(options, picks) { switches_in(picks) >= result.switches }
  }

  claim every picks: List<Assignment> {
    if is_explanation(options, picks) and switches_in(picks) == result.switches {
      every i in 0..options.size { result.contenders[i].has(picks[i]) }
    }
  }

  behind = costs_from_start(options)
  ahead = costs_to_end(options)
  example = cheapest_walk(options, ahead)
  switches = ahead[0][example[0]]
  contenders = List.filled_by(options.size, i => {
    options[i].filter(pick => behind[i][pick] + ahead[i][pick] <= switches)
  })

  prove every picks: List<Assignment> {
    if is_explanation(options, picks) {
      switches <= switches_in(picks) and every i in 0..options.size {
        behind[i][picks[i]] + ahead[i][picks[i]] <= switches_in(picks)
      }
    }
  } by {
    costs_are_lower_bounds(options, behind, ahead, picks)
  }

  Simplest { switches, example, contenders }
}

// The best pick for a neighboring stretch, given the costs from there on.
fn best_neighbor(pick: Assignment, options: Options, costs: Costs) -> Assignment {
  claim options.has(result)
  claim every other in options {
    switches_between(pick, result) + costs[result] <= switches_between(pick, other) + costs[other]
  }

  options.min_by(other => switches_between(pick, other) + costs[other])
    else panic("a stretch always has an option")
}

// The costs for a stretch, from those of its neighbor.
fn costs_through(options: Options, costs: Costs) -> Costs {
  claim follows(result, options, costs)

  List.filled_by(assignment_count, pick => {
    best = best_neighbor(pick, options, costs)
    switches_between(pick, best) + costs[best]
  })
}

fn costs_from_start(options: [Options]) -> List<Costs> {
  require not options.is_empty()
  claim are_costs_from_start(options, result)

  var costs: List<Costs> = List.filled(options.size, List.filled(assignment_count, 0))
  for i in 1..options.size { costs[i] = costs_through(options[i - 1], costs[i - 1]) }
  costs
}

fn costs_to_end(options: [Options]) -> List<Costs> {
  require not options.is_empty()
  claim are_costs_to_end(options, result)

  var costs: List<Costs> = List.filled(options.size, List.filled(assignment_count, 0))
  for i in reverse 1..options.size { costs[i - 1] = costs_through(options[i], costs[i]) }
  costs
}

fn cheapest_walk(options: [Options], ahead: [Costs]) -> List<Assignment> {
  proved require not options.is_empty() and are_costs_to_end(options, ahead)
  claim is_explanation(options, result) and switches_in(result) == ahead[0][result[0]]
  claim every other in options[0] { ahead[0][result[0]] <= ahead[0][other] }

  first = options[0].min_by(pick => ahead[0][pick]) else panic("a stretch always has an option")
  var picks: List<Assignment> = [first]
  for i in 1..options.size {
    invariant is_explanation(options[..i], picks) and picks[0] == first
    invariant switches_in(picks) + ahead[i - 1][picks[i - 1]] == ahead[0][first]

    picks.push(best_neighbor(picks[i - 1], options[i], ahead[i]))
  }

  picks
}
