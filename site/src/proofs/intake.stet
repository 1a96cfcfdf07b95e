// Why the order of the rows doesn't matter, and bringing in the same tables again changes nothing.
part of intake

pub proof fn again_changes_nothing(intake: Intake, study: Study) {
  claim if intake.applied(study) returns once {
    if intake.applied(once) returns twice { twice == once }
  }

  if intake.applied(study) returns once {
    if intake.applied(once) returns twice {
      prove every index, chromosome in once.chromosomes {
        twice.chromosomes[index] == chromosome
      } by {
        again_on_one(intake, study.chromosomes[index], chromosome, twice.chromosomes[index], index)
      }
    }
  }
}

proof fn again_on_one(
  intake: Intake,
  start: Chromosome,
  once: Chromosome,
  twice: Chromosome,
  index: Int,
) {
  require lengths.get(index) == start.length()
  require once == intake.applied_to(start, index) and twice == intake.applied_to(once, index)
  claim twice == once

  if intake.has_row_on(index) {
    match intake.source {
      :siblings(_) => {
        each_position_has_one_stretch(once)
        each_position_has_one_stretch(twice)
        prove every position in 0..once.length() {
          every pair: Pair {
            twice.match_at(position, pair) == once.match_at(position, pair)
          }
        }
      }
      :cousin(tables) => same_segments_again(tables, start, once, twice, index, intake.slack)
    }

    tidy_ones_are_equal(twice, once)
  }
}

pub spec fn Intake.is_reordering_of(self, other: Intake) -> Bool {
  @slack == other.slack and match (@source, other.source) {
    (:siblings(these), :siblings(those)) => these.is_reordering_of(those)
    (:cousin(these), :cousin(those)) => these.is_reordering_of(those)
    else => false
  }
}

pub proof fn order_does_not_matter(one: Intake, other: Intake, study: Study) {
  require one.is_reordering_of(other)
  claim if one.applied(study) returns first {
    if other.applied(study) returns second { second == first }
  }

  if one.applied(study) returns first {
    if other.applied(study) returns second {
      prove every index, chromosome in study.chromosomes {
        second.chromosomes[index] == first.chromosomes[index]
      } by {
        has_the_same_rows(one, other, index)
        has_the_same_rows(other, one, index)
        match (one.source, other.source) {
          (:siblings(these), :siblings(those)) =>
            these.ignores_order(those, chromosome, index, one.slack)
          (:cousin(these), :cousin(those)) =>
            these.ignores_order(those, chromosome, index, one.slack)
          else => {}
        }
      }
    }
  }
}

proof fn has_the_same_rows(one: Intake, other: Intake, index: Int) {
  require one.is_reordering_of(other)
  claim if one.has_row_on(index) { other.has_row_on(index) }

  match (one.source, other.source) {
    (:siblings(these), :siblings(those)) => prove every i in 0..3 {
      these.half[i].has_row_on(index) == those.half[i].has_row_on(index)
        and these.full[i].has_row_on(index) == those.full[i].has_row_on(index)
    }
    (:cousin(these), :cousin(those)) => prove every i in 0..3 {
      these.tables[i]?.has_row_on(index) == those.tables[i]?.has_row_on(index)
    }
    else => {}
  }
}
