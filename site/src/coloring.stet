// The colors that the page shows for a chromosome, once it's been chosen how far to fill it in.
import ./analysis { Analysis, Basis, Finding, Mark, analyze, is_sound }
import ./chromosome { Chromosome }
import ./assignment { Assignment }
import ./definitions {
  explains, fits_alone, is_forced, is_possible, is_possible_alone, only_narrows, stays_allowed,
}
import ./family { Grandparent, Strand }
import ./stretch { Colors, Stretch, no_colors }

part proofs/coloring

pub fn shown_mark(finding: Finding, strand: Strand, weakest: Basis) -> Mark? {
  claim result is none or result == finding.mark(strand)
  claim (result is not none) == match finding.mark(strand)?.basis {
    some(:painted) => true
    some(:forced) => weakest != :painted
    some(:likely) => weakest == :likely or weakest == :guessed
    some(:guessed) => weakest == :guessed
    none => false
  }

  mark = try finding.mark(strand)
  if mark.basis.is_at_least(weakest) { mark } else { none }
}

// The marks of one copy, with one for each stretch.
pub fn shown_marks(analysis: Analysis, strand: Strand, weakest: Basis) -> List<Mark?> {
  claim result.size == analysis.findings.size
  claim every i, finding in analysis.findings {
    is_firm_enough = finding.mark(strand) is some(mark) and Int(mark.basis) <= Int(weakest)
    result[i] == if is_firm_enough { finding.mark(strand) } else { none }
  }

  analysis.findings.map(finding => shown_mark(finding, strand, weakest))
}

// Whether a copy is seen to change grandparent where this stretch begins.
pub fn switches_at(marks: [Mark?], index: Int) -> Bool {
  index > 0
    and marks[index - 1] is some(before)
    and marks[index] is some(after)
    and before.color != after.color
}

// Turns the colors that are shown into paint.
pub fn painted_in(chromosome: Chromosome, weakest: Basis) -> Chromosome {
  claim result.is_like(chromosome)

  // Deductions never overwrite the user's paint.
  claim every i, stretch in chromosome.stretches {
    every strand: Strand {
      if stretch.paint_on(strand) is some(color) { result.stretches[i].paint_on(strand) == color }
    }
  }

  // Every color that's shown becomes paint, and no other does.
  claim every i, finding in analyze(chromosome).findings {
    every strand: Strand {
      result.stretches[i].paint_on(strand) == shown_mark(finding, strand, weakest)?.color
    }
  }

  // Asking for the forced colors paints just those. So no mere guess can pass for one.
  claim every i, stretch in chromosome.stretches {
    every strand: Strand {
      if weakest == :forced and stretch.paint_on(strand) is none {
        every color: Grandparent {
          (result.stretches[i].paint_on(strand) == color) == is_forced(chromosome, i, strand, color)
        }
      }
    }
  }

  // Taking the page's advice never makes a stretch clash.
  claim every i in 0..chromosome.stretches.size {
    if is_possible(chromosome, i) { is_possible(result, i) }
  }

  findings = analyze(chromosome).findings
  painted = chromosome.repainted(findings.map(finding => shown_colors(finding, weakest)))
  proof keeping_adds_no_clash(chromosome, findings, weakest, painted)
  painted
}

fn shown_colors(finding: Finding, weakest: Basis) -> Colors {
  claim every strand: Strand {
    result[Int(strand)] == shown_mark(finding, strand, weakest)?.color
  }

  var colors = no_colors
  for strand in Strand.all {
    colors[Int(strand)] = shown_mark(finding, strand, weakest)?.color
  }

  colors
}
