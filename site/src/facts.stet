// What's known about one stretch, which assignments that allows, and what follows from it.
import ./assignment { Assignment, all_assignments, assignment_count, carried, match_of }
import ./cousin { Cousin }
import ./family { Grandparent, Match, Pair, Strand }

pub type Fact = pair(Pair, Match) | cousin(Cousin) | paint(Strand, Grandparent)

pub fn Fact.allows(self, assignment: Assignment) -> Bool {
  match self {
    :pair(pair, level) => match_of(assignment, pair) == level
    :cousin(cousin) => cousin.allows(assignment)
    :paint(strand, grandparent) => carried(assignment, strand) == grandparent
  }
}

pub spec fn fits(facts: [Fact], assignment: Assignment) -> Bool {
  every fact in facts { fact.allows(assignment) }
}

pub fn allowed(facts: [Fact]) -> List<Assignment> {
  claim every assignment: Assignment { result.has(assignment) == fits(facts, assignment) }

  var found = List<Assignment>()
  for assignment in 0..assignment_count {
    if facts.all(fact => fact.allows(assignment)) { found.push(assignment) }
  }

  found
}

// The grandparent that all of these assignments give to a copy. With no assignments, there's none.
pub fn agreed(assignments: [Assignment], strand: Strand) -> Grandparent? {
  claim every grandparent: Grandparent {
    (result == grandparent)
      == (not assignments.is_empty()
        and every assignment in assignments { carried(assignment, strand) == grandparent })
  }

  candidate = carried(try assignments.first(), strand)
  if assignments.all(other => carried(other, strand) == candidate) { candidate } else { none }
}

// Some of the facts, which by themselves can't all be true. It's for a stretch that allows nothing.
pub fn clashing(facts: [Fact]) -> List<Fact> {
  claim every fact in result { facts.has(fact) }
  claim if every assignment: Assignment { not fits(facts, assignment) } {
    every assignment: Assignment { not fits(result, assignment) }
  }

  needed_to_rule_out(facts, all_assignments())
}

// Some of the facts, which by themselves force on a copy the grandparent that all of them force.
pub fn reasons(facts: [Fact], strand: Strand, forced: Grandparent) -> List<Fact> {
  claim every fact in result { facts.has(fact) }
  claim if forces(facts, strand, forced) { forces(result, strand, forced) }

  needed_to_rule_out(facts, all_assignments().filter(other => carried(other, strand) != forced))
}

pub spec fn forces(facts: [Fact], strand: Strand, forced: Grandparent) -> Bool {
  every assignment: Assignment {
    if fits(facts, assignment) { carried(assignment, strand) == forced }
  }
}

// The order in which facts are dropped decides which are left. Trying it both ways finds a direct
// match between two siblings, where one way would go round by the third.
pub fn needed_to_rule_out(facts: [Fact], unwanted: [Assignment]) -> List<Fact> {
  claim every fact in result { facts.has(fact) }
  claim if rules_out(facts, unwanted) { rules_out(result, unwanted) }

  forward = without_spares(facts, facts, unwanted)
  backward = without_spares(facts, facts.reversed(), unwanted)
  if backward.size < forward.size { backward } else { forward }
}

fn without_spares(facts: [Fact], order: [Fact], unwanted: [Assignment]) -> List<Fact> {
  claim every fact in result { facts.has(fact) }
  claim if rules_out(facts, unwanted) { rules_out(result, unwanted) }

  var needed: List<Fact> = facts
  for fact in order {
    others = needed.filter(other => other != fact)
    if rules_out(others, unwanted) { needed = others }
  }

  needed
}

pub fn rules_out(facts: [Fact], unwanted: [Assignment]) -> Bool {
  unwanted.all(assignment => not facts.all(fact => fact.allows(assignment)))
}
