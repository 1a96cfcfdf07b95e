// Patches the holes that short clashes leave in copies which are one color on both sides.
import ./analysis { Basis, Finding, analyze }
import ./chromosome { Chromosome }
import ./coloring { shown_mark }
import ./definitions { is_possible }
import ./family { Strand }
import ./stretch { Colors, in_common }

const longest_clash = 10

// The stretches at `before` and `after` fit. Those between them all clash, and take up 1 to 10 Mb.
spec fn is_short_clash(chromosome: Chromosome, before: Int, after: Int) -> Bool {
  0 <= before < after - 1
    and after < chromosome.stretches.size
    and is_possible(chromosome, before)
    and is_possible(chromosome, after)
    and (every i in before + 1..after { not is_possible(chromosome, i) })
    and chromosome.stretches[after].from - chromosome.stretches[before].to <= 10
}

spec fn is_in_short_clash(chromosome: Chromosome, i: Int) -> Bool {
  any before in 0..i {
    any after in i + 1..chromosome.stretches.size { is_short_clash(chromosome, before, after) }
  }
}

pub fn painted_across(chromosome: Chromosome, weakest: Basis) -> Chromosome {
  // No match, cousin or boundary changes, and nothing is painted outside a short clash.
  claim result.is_like(chromosome)
  claim every i, stretch in chromosome.stretches {
    every strand: Strand {
      if not is_in_short_clash(chromosome, i) {
        result.stretches[i].paint_on(strand) == stretch.paint_on(strand)
      }
    }
  }

  // Deductions never overwrite the user's paint.
  claim every i, stretch in chromosome.stretches {
    every strand: Strand {
      if stretch.paint_on(strand) is some(color) { result.stretches[i].paint_on(strand) == color }
    }
  }

  // Any other cell in a short clash gets the color that's shown on both sides, if there is one.
  claim every before, left in analyze(chromosome).findings {
    every after, right in analyze(chromosome).findings {
      if is_short_clash(chromosome, before, after) {
        every i in before + 1..after {
          every strand: Strand {
            if chromosome.stretches[i].paint_on(strand) is none {
              result.stretches[i].paint_on(strand) == in_common(
                shown_mark(left, strand, weakest)?.color,
                shown_mark(right, strand, weakest)?.color,
              )
            }
          }
        }
      }
    }
  }

  // A stretch that fitted still fits.
  claim every i in 0..chromosome.stretches.size {
    if is_possible(chromosome, i) { is_possible(result, i) }
  }

  findings = analyze(chromosome).findings
  chromosome.repainted(
    List.filled_by(findings.size, i => patched(chromosome, findings, i, weakest))
  )
}

// The paint that one stretch ends up with.
fn patched(chromosome: Chromosome, findings: [Finding], i: Int, weakest: Basis) -> Colors {
  var colors = chromosome.stretches[i].paint
  (before, after) = short_clash_around(chromosome, findings, i) else return colors
  for strand in Strand.all {
    left = shown_mark(findings[before], strand, weakest)?.color
    right = shown_mark(findings[after], strand, weakest)?.color
    if colors[Int(strand)] is none and left == right { colors[Int(strand)] = left }
  }

  colors
}

// If this stretch is in a short clash, the indexes of the stretches that fit on each side of it.
fn short_clash_around(chromosome: Chromosome, findings: [Finding], i: Int) -> (Int, Int)? {
  if not findings[i].is_clash() { return none }
  before = try findings[..i].find_last_where(finding => not finding.is_clash())
  after = i + try findings[i..].find_where(finding => not finding.is_clash())
  length = chromosome.stretches[after].from - chromosome.stretches[before].to
  if length <= longest_clash { (before, after) } else { none }
}
