// The deductions, judged against what the siblings could really have inherited. This is stated
// without the ties and held copies that the code and definitions.stet reason with, so that a
// mistake in those would show up here. None of it is ever run.
import ./analysis { Analysis, Mark, analyze, is_sound }
import ./assignment { Assignment, carried }
import ./chromosome { Chromosome, stretches_are_in_order }
import ./cousin { Cousin }
import ./definitions {
  can_meet, explains, fits_ahead, fits_alone, fits_behind, is_allowed, is_held, is_possible,
  is_possible_alone, is_tied,
}
import ./family { Grandparent, Sibling, Strand }

part proofs/inheritance

// An inheritance agrees with all that was entered, and brings the whole of each cousin's segment
// down through one grandparent. A segment that goes on in another brings both through the same one.
pub spec fn is_inheritance(chromosome: Chromosome, picks: [Assignment]) -> Bool {
  picks.size == chromosome.stretches.size
    and (every i, stretch in chromosome.stretches {
      fits_alone(stretch, chromosome.cousins, picks[i])
    })
    and (every cousin in chromosome.cousins {
      any source: Grandparent { comes_through(cousin, source, chromosome, picks) }
    })
    and every left in chromosome.cousins {
      every right in chromosome.cousins {
        if goes_on(left, right) { have_one_source(left, right, chromosome, picks) }
      }
    }
}

// The two meet, with the same name and the same side-only relation, and a sibling matches in both.
pub spec fn goes_on(left: Cousin, right: Cousin) -> Bool {
  left.to == right.from
    and left.name == right.name
    and left.line is :side(_)
    and left.line == right.line
    and any sibling: Sibling {
      left.comparison(sibling) == :matches and right.comparison(sibling) == :matches
    }
}

pub spec fn have_one_source(
  left: Cousin,
  right: Cousin,
  chromosome: Chromosome,
  picks: [Assignment],
) -> Bool {
  any source: Grandparent {
    comes_through(left, source, chromosome, picks)
      and comes_through(right, source, chromosome, picks)
  }
}

pub spec fn comes_through(
  cousin: Cousin,
  source: Grandparent,
  chromosome: Chromosome,
  picks: [Assignment],
) -> Bool {
  picks.size == chromosome.stretches.size
    and (cousin.line == :grandparent(source) or cousin.line == :side(source.side))
    and every i, stretch in chromosome.stretches {
      if cousin.from <= stretch.from and stretch.to <= cousin.to {
        every sibling: Sibling {
          has_source = carried(picks[i], sibling.strand(source.side)) == source
          cousin.comparison(sibling) != (if has_source { :differs } else { :matches })
        }
      }
    }
}

// If all that was entered is true, nothing clashes, and every forced color is the one inherited.
pub proof fn the_truth_is_never_ruled_out(
  chromosome: Chromosome,
  analysis: Analysis,
  truth: [Assignment],
) {
  require analysis == analyze(chromosome) and is_inheritance(chromosome, truth)
  claim analysis.clash_count() == 0
  claim every i, finding in analysis.findings {
    every strand: Strand {
      if finding.mark(strand) is some(mark) and mark.basis == :forced {
        mark.color == carried(truth[i], strand)
      }
    }
  }

  prove every i in 0..truth.size { is_allowed(chromosome, i, truth[i]) } by {
    inherited_fits_behind(chromosome, truth, i)
    inherited_fits_ahead(chromosome, truth, i)
  }

  prove every i, finding in analysis.findings { is_sound(finding, chromosome, i) }
  prove every i, finding in analysis.findings {
    is_allowed(chromosome, i, truth[i]) and not finding.is_clash()
  }
}

// If nothing clashes, the colors that are found could really have been inherited, all together.
pub proof fn what_fits_could_be_true(chromosome: Chromosome, analysis: Analysis) {
  require analysis == analyze(chromosome) and analysis.clash_count() == 0
  claim any picks: List<Assignment> {
    is_inheritance(chromosome, picks)
      and every i, finding in analysis.findings { finding.shows(picks[i]) }
  }

  prove every i, finding in analysis.findings {
    not finding.is_clash() and is_possible(chromosome, i)
  }

  prove every picks: List<Assignment> {
    if explains(chromosome, picks) { is_inheritance(chromosome, picks) }
  } by {
    explanation_is_inheritance(chromosome, picks)
  }
}
