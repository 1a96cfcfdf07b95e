// What follows from the definitions, for the proofs of the code that works them out.
part of definitions

// What's allowed on one side of a tied boundary can meet something that's allowed on the other.
pub proof fn ties_lead_on(chromosome: Chromosome, i: Int) {
  require is_tied(chromosome, i)
  claim every left: Assignment {
    if is_allowed(chromosome, i - 1, left) {
      any right: Assignment {
        is_allowed(chromosome, i, right) and can_meet(chromosome, i, left, right)
      }
    }
  }

  claim every right: Assignment {
    if is_allowed(chromosome, i, right) {
      any left: Assignment {
        is_allowed(chromosome, i - 1, left) and can_meet(chromosome, i, left, right)
      }
    }
  }

  claim is_possible(chromosome, i - 1) == is_possible(chromosome, i)
}

// Paint that agrees with an explanation leaves that explanation's picks allowed.
pub proof fn stays_allowed(before: Chromosome, after: Chromosome, picks: [Assignment], i: Int) {
  require explains(before, picks) and only_narrows(before, after, picks)
  require 0 <= i < picks.size and is_possible(before, i)
  claim is_allowed(after, i, picks[i])

  stays_fit_behind(before, after, picks, i)
  stays_fit_ahead(before, after, picks, i)
}

pub spec fn only_narrows(before: Chromosome, after: Chromosome, picks: [Assignment]) -> Bool {
  after.stretches.size == before.stretches.size == picks.size
    and (every i in 1..picks.size {
      every strand: Strand {
        if is_held(after, i, strand) { is_held(before, i, strand) }
      }
    })
    and every i, stretch in after.stretches {
      if is_possible(before, i) { fits_alone(stretch, after.cousins, picks[i]) }
    }
}

proof fn stays_fit_behind(before: Chromosome, after: Chromosome, picks: [Assignment], i: Int) {
  require explains(before, picks) and only_narrows(before, after, picks)
  require 0 <= i < picks.size and is_possible(before, i)
  claim fits_behind(after, i, picks[i])

  if is_tied(after, i) {
    ties_lead_on(before, i)
    stays_fit_behind(before, after, picks, i - 1)
    prove can_meet(after, i, picks[i - 1], picks[i])
  }
}

proof fn stays_fit_ahead(before: Chromosome, after: Chromosome, picks: [Assignment], i: Int) {
  require explains(before, picks) and only_narrows(before, after, picks)
  require 0 <= i < picks.size and is_possible(before, i)
  decreases picks.size - i
  claim fits_ahead(after, i, picks[i])

  if is_tied(after, i + 1) {
    ties_lead_on(before, i + 1)
    stays_fit_ahead(before, after, picks, i + 1)
    prove can_meet(after, i + 1, picks[i], picks[i + 1])
  }
}
