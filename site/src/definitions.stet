// What "allowed", "forced" and "explanation" mean, in terms of what the user entered. The claims in
// analysis.stet are stated in these words, and none of this is ever run.
import ./assignment { Assignment, carried, match_of }
import ./chromosome { Chromosome }
import ./cousin { Cousin }
import ./family { Grandparent, Pair, Strand }
import ./stretch { Stretch }

// An assignment is allowed if it agrees with every match, cousin and painted cell of the stretch.
pub spec fn is_allowed(stretch: Stretch, cousins: [Cousin], assignment: Assignment) -> Bool {
  keeps_matches = every pair: Pair {
    if stretch.match_for(pair) is some(level) { match_of(assignment, pair) == level }
  }

  keeps_cousins = every cousin in cousins {
    if cousin.from <= stretch.from and stretch.to <= cousin.to { cousin.allows(assignment) }
  }

  keeps_paint = every strand: Strand {
    if stretch.paint_on(strand) is some(color) { carried(assignment, strand) == color }
  }

  keeps_matches and keeps_cousins and keeps_paint
}

pub spec fn is_possible(stretch: Stretch, cousins: [Cousin]) -> Bool {
  any assignment: Assignment { is_allowed(stretch, cousins, assignment) }
}

pub spec fn is_forced(
  stretch: Stretch,
  cousins: [Cousin],
  strand: Strand,
  color: Grandparent,
) -> Bool {
  is_possible(stretch, cousins) and every assignment: Assignment {
    if is_allowed(stretch, cousins, assignment) { carried(assignment, strand) == color }
  }
}

// An explanation picks an allowed assignment for each stretch that has one.
pub spec fn explains(chromosome: Chromosome, picks: [Assignment]) -> Bool {
  picks.size == chromosome.stretches.size and every i, stretch in chromosome.stretches {
    if is_possible(stretch, chromosome.cousins) {
      is_allowed(stretch, chromosome.cousins, picks[i])
    }
  }
}
