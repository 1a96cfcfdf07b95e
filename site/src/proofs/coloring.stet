// Why keeping the filled-in colors as paint can't make a stretch clash.
part of coloring

// `after` has the marks that are shown as its paint, and is otherwise the same.
spec fn has_marks_as_paint(
  before: Chromosome,
  findings: [Finding],
  weakest: Basis,
  after: Chromosome,
) -> Bool {
  after.cousins == before.cousins
    and after.stretches.size == before.stretches.size == findings.size
    and every i, stretch in after.stretches {
      is_sound(findings[i], before, i)
        and stretch.is_like(before.stretches[i])
        and every strand: Strand {
          stretch.paint_on(strand) == shown_mark(findings[i], strand, weakest)?.color
        }
    }
}

spec fn are_shown(chromosome: Chromosome, findings: [Finding], picks: [Assignment]) -> Bool {
  explains(chromosome, picks)
    and findings.size == picks.size
    and every i, finding in findings { finding.is_clash() or finding.shows(picks[i]) }
}

proof fn keeping_adds_no_clash(
  before: Chromosome,
  findings: [Finding],
  weakest: Basis,
  after: Chromosome,
) {
  require has_marks_as_paint(before, findings, weakest, after)
  require any picks: List<Assignment> { are_shown(before, findings, picks) }
  claim every i in 0..findings.size {
    if is_possible(before, i) { is_possible(after, i) }
  }

  prove every picks: List<Assignment> {
    if are_shown(before, findings, picks) {
      every i in 0..findings.size {
        if is_possible(before, i) { is_possible(after, i) }
      }
    }
  } by {
    keeping_only_narrows(before, findings, weakest, after, picks)
    prove every i in 0..findings.size {
      if is_possible(before, i) { is_possible(after, i) }
    } by {
      stays_allowed(before, after, picks, i)
    }
  }
}

proof fn keeping_only_narrows(
  before: Chromosome,
  findings: [Finding],
  weakest: Basis,
  after: Chromosome,
  picks: [Assignment],
) {
  require has_marks_as_paint(before, findings, weakest, after)
    and are_shown(before, findings, picks)
  claim only_narrows(before, after, picks)

  prove every i, stretch in after.stretches {
    every way: Assignment {
      if fits_alone(stretch, after.cousins, way) {
        fits_alone(before.stretches[i], before.cousins, way)
      }
    }
  }

  prove every i, stretch in after.stretches {
    if is_possible_alone(stretch, after.cousins) {
      is_possible_alone(before.stretches[i], before.cousins)
    }
  }

  prove every i, stretch in after.stretches {
    if is_possible(before, i) { fits_alone(stretch, after.cousins, picks[i]) }
  } by {
    prove fits_alone(before.stretches[i], before.cousins, picks[i]) and findings[i].shows(picks[i])
  }
}
