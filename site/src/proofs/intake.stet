// Why the order of the rows doesn't matter, and bringing in the same tables again changes nothing.
part of intake

pub proof fn again_changes_nothing(intake: Intake, study: Study) {
  claim if intake.applied(study) returns once {
    if intake.applied(once) returns twice { twice == once }
  }

  if intake.applied(study) returns once {
    if intake.applied(once) returns twice {
      prove every index, chromosome in once.chromosomes {
        twice.chromosomes[index] == chromosome
      } by {
        again_on_one(intake, study.chromosomes[index], chromosome, twice.chromosomes[index], index)
      }
    }
  }
}

proof fn again_on_one(
  intake: Intake,
  start: Chromosome,
  once: Chromosome,
  twice: Chromosome,
  index: Int,
) {
  require lengths.get(index) == start.length()
  require once == intake.applied_to(start, index) and twice == intake.applied_to(once, index)
  claim twice == once

  if intake.has_row_on(index) {
    match intake.source {
      :siblings(_) => {
        each_position_has_one_stretch(once)
        each_position_has_one_stretch(twice)
        prove every position in 0..once.length() {
          every pair: Pair {
            twice.match_at(position, pair) == once.match_at(position, pair)
          }
        }
      }
      :cousin(tables) => same_segments_again(tables, start, once, twice, index, intake.slack)
    }

    tidy_ones_are_equal(twice, once)
  }
}
