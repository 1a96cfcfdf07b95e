// How a chromosome stands, a megabase at a time. It has no stretches in it, so nothing that's
// worked out from it can depend on how the chromosome is split.
import ./analysis { Fit, analyze }
import ./assignment { Assignment, switches_between }
import ./chromosome { Chromosome, is_split, stretches_are_in_order }
import ./definitions {
  can_meet, explains, fits_ahead, fits_alone, fits_behind, is_allowed, is_held, is_possible,
  is_possible_alone, is_tied,
}
import ./family { Strand }
import ./simplest { switches_in }

part proofs/standing

pub data Standing { megabases: List<Fit>, switches: Int }

pub fn standing_of(chromosome: Chromosome) -> Standing {
  claim is_standing_of(result, chromosome)

  analysis = analyze(chromosome)
  megabases = List.filled_by(chromosome.length(), position => {
    analysis.findings[chromosome.index_at(position)].fit
  })

  Standing { megabases, switches: analysis.switches }
}

pub spec fn is_standing_of(standing: Standing, chromosome: Chromosome) -> Bool {
  standing.megabases.size == chromosome.length()
    and (every position, fit in standing.megabases { fit == fit_at(chromosome, position) })
    and are_fewest(standing.switches, chromosome)
}

pub spec fn are_fewest(switches: Int, chromosome: Chromosome) -> Bool {
  (any picks: List<Assignment> {
    explains(chromosome, picks) and switches_in(picks) == switches
  })
    and every picks: List<Assignment> {
      if explains(chromosome, picks) { switches_in(picks) >= switches }
    }
}

pub spec fn fit_at(chromosome: Chromosome, position: Int) -> Fit {
  i = chromosome.index_at(position)
  if not is_possible_alone(chromosome.stretches[i], chromosome.cousins) { return :clashes_alone }
  if is_possible(chromosome, i) { :fits } else { :clashes_with_neighbors }
}

pub fn Standing.length_that(self, wanted: Fit) -> Int { @megabases.count(fit => fit == wanted) }

// How many megabases fit here, but clash in the other.
pub fn Standing.fitting_beyond(self, other: Standing) -> Int {
  require @megabases.size == other.megabases.size
  claim result == range_list(0, @megabases.size).count(position => {
    @megabases[position] == :fits and other.megabases[position] != :fits
  })

  claim (result == 0) == every position, fit in @megabases {
    if fit == :fits { other.megabases[position] == :fits }
  }

  var length = 0
  for position, fit in @megabases {
    if fit == :fits and other.megabases[position] != :fits { length += 1 }
  }

  length
}
