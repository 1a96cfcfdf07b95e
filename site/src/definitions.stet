// What "allowed", "forced" and "explanation" mean, in terms of what the user entered. The claims in
// analysis.stet are stated in these words, and none of this is ever run.
import ./assignment { Assignment, carried, match_of }
import ./chromosome { Chromosome }
import ./cousin { Cousin }
import ./family { Grandparent, Pair, Strand }
import ./stretch { Stretch }

part proofs/definitions

// An assignment fits a stretch alone if it agrees with every match, cousin and painted cell there.
pub spec fn fits_alone(stretch: Stretch, cousins: [Cousin], assignment: Assignment) -> Bool {
  keeps_matches = every pair: Pair {
    if stretch.match_for(pair) is some(level) { match_of(assignment, pair) == level }
  }

  keeps_cousins = every cousin in cousins {
    if cousin.from <= stretch.from and stretch.to <= cousin.to { cousin.allows(assignment) }
  }

  keeps_paint = every strand: Strand {
    if stretch.paint_on(strand) is some(color) { carried(assignment, strand) == color }
  }

  keeps_matches and keeps_cousins and keeps_paint
}

pub spec fn is_possible_alone(stretch: Stretch, cousins: [Cousin]) -> Bool {
  any assignment: Assignment { fits_alone(stretch, cousins, assignment) }
}

// A copy is held at a boundary if its sibling matches a cousin, known only by that side, whose
// segment runs across, or two of whose segments meet there. A boundary is known by the index of the
// stretch that it begins.
pub spec fn is_held(chromosome: Chromosome, boundary: Int, strand: Strand) -> Bool {
  0 < boundary < chromosome.stretches.size
    and is_possible_alone(chromosome.stretches[boundary - 1], chromosome.cousins)
    and is_possible_alone(chromosome.stretches[boundary], chromosome.cousins)
    and is_held_by(chromosome.cousins, chromosome.stretches[boundary].from, strand)
}

pub spec fn is_held_by(cousins: [Cousin], position: Int, strand: Strand) -> Bool {
  runs_across = any cousin in cousins {
    cousin.from < position < cousin.to and matches_by_side(cousin, strand)
  }

  runs_across or any left in cousins {
    any right in cousins {
      left.to == position == right.from
        and left.name == right.name
        and matches_by_side(left, strand)
        and matches_by_side(right, strand)
    }
  }
}

pub spec fn matches_by_side(cousin: Cousin, strand: Strand) -> Bool {
  cousin.line == :side(strand.side) and cousin.comparison(strand.sibling) == :matches
}

pub spec fn is_tied(chromosome: Chromosome, boundary: Int) -> Bool {
  any strand: Strand { is_held(chromosome, boundary, strand) }
}

// No held copy switches at the boundary.
pub spec fn can_meet(
  chromosome: Chromosome,
  boundary: Int,
  left: Assignment,
  right: Assignment,
) -> Bool {
  every strand: Strand {
    if is_held(chromosome, boundary, strand) { carried(left, strand) == carried(right, strand) }
  }
}

// An assignment is allowed if it fits its stretch, and can be carried on through all the stretches
// that are tied to it, in both directions.
pub spec fn is_allowed(chromosome: Chromosome, i: Int, assignment: Assignment) -> Bool {
  fits_behind(chromosome, i, assignment) and fits_ahead(chromosome, i, assignment)
}

pub spec fn fits_behind(chromosome: Chromosome, i: Int, assignment: Assignment) -> Bool {
  decreases i

  0 <= i < chromosome.stretches.size
    and fits_alone(chromosome.stretches[i], chromosome.cousins, assignment)
    and (not is_tied(chromosome, i) or any left: Assignment {
      can_meet(chromosome, i, left, assignment) and fits_behind(chromosome, i - 1, left)
    })
}

pub spec fn fits_ahead(chromosome: Chromosome, i: Int, assignment: Assignment) -> Bool {
  decreases chromosome.stretches.size - i

  0 <= i < chromosome.stretches.size
    and fits_alone(chromosome.stretches[i], chromosome.cousins, assignment)
    and (not is_tied(chromosome, i + 1) or any right: Assignment {
      can_meet(chromosome, i + 1, assignment, right) and fits_ahead(chromosome, i + 1, right)
    })
}

pub spec fn is_possible(chromosome: Chromosome, i: Int) -> Bool {
  any assignment: Assignment { is_allowed(chromosome, i, assignment) }
}

pub spec fn is_forced(chromosome: Chromosome, i: Int, strand: Strand, color: Grandparent) -> Bool {
  is_possible(chromosome, i) and every assignment: Assignment {
    if is_allowed(chromosome, i, assignment) { carried(assignment, strand) == color }
  }
}

// An explanation picks an allowed assignment for each stretch that has one, and switches no copy
// where it's held.
pub spec fn explains(chromosome: Chromosome, picks: [Assignment]) -> Bool {
  picks.size == chromosome.stretches.size
    and (every i in 0..picks.size {
      if is_possible(chromosome, i) { is_allowed(chromosome, i, picks[i]) }
    })
    and every i in 1..picks.size { can_meet(chromosome, i, picks[i - 1], picks[i]) }
}
