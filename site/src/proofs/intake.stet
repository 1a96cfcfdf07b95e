// Why the order of the rows doesn't matter, and bringing in the same tables again changes nothing.
part of intake

pub proof fn again_changes_nothing(intake: Intake, study: Study) {
  claim if intake.applied(study) returns once {
    if intake.applied(once) returns twice { twice == once }
  }

  if intake.applied(study) returns once {
    if intake.applied(once) returns twice {
      prove every index, chromosome in once.chromosomes {
        twice.chromosomes[index] == chromosome
      } by {
        again_on_one(intake, study.chromosomes[index], chromosome, twice.chromosomes[index], index)
      }
    }
  }
}

proof fn again_on_one(
  intake: Intake,
  start: Chromosome,
  once: Chromosome,
  twice: Chromosome,
  index: Int,
) {
  require lengths.get(index) == start.length()
  require once == intake.applied_to(start, index) and twice == intake.applied_to(once, index)
  claim twice == once

  if intake.has_row_on(index) {
    match intake.source {
      :siblings(_) => {
        each_position_has_one_stretch(once)
        each_position_has_one_stretch(twice)
        prove every position in 0..once.length() {
          every pair: Pair {
            twice.match_at(position, pair) == once.match_at(position, pair)
          }
        }
      }
      :cousin(tables) => same_segments_again(tables, start, once, twice, index, intake.slack)
    }

    tidy_ones_are_equal(twice, once)
  }
}

pub proof fn order_does_not_matter(one: Source, other: Source, slack: Slack, study: Study) {
  require match (one, other) {
    (:siblings(these), :siblings(those)) => these.is_reordering_of(those)
    (:cousin(these), :cousin(those)) => these.is_reordering_of(those)
    else => false
  }

  claim if Intake { source: one, slack }.applied(study) returns first {
    if Intake { source: other, slack }.applied(study) returns second { second == first }
  }

  if Intake { source: one, slack }.applied(study) returns first {
    if Intake { source: other, slack }.applied(study) returns second {
      prove every index, chromosome in study.chromosomes {
        second.chromosomes[index] == first.chromosomes[index]
      } by {
        prove Intake { source: one, slack }.has_row_on(index)
          == Intake { source: other, slack }.has_row_on(index)
        match (one, other) {
          (:siblings(these), :siblings(those)) =>
            these.ignores_order(those, chromosome, index, slack)
          (:cousin(these), :cousin(those)) => these.ignores_order(those, chromosome, index, slack)
          else => {}
        }
      }
    }
  }
}
