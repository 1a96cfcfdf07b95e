// Patches the holes that short clashes leave in copies which are one color on both sides.
import ./analysis { Basis, Finding, analyze }
import ./assignment { Assignment }
import ./chromosome { Chromosome }
import ./coloring { shown_mark }
import ./definitions {
  explains, fits_alone, is_possible, is_possible_alone, only_narrows, stays_allowed,
}
import ./family { Strand }
import ./stretch { Colors, in_common }

part proofs/short_clashes

const longest_clash = 10

// The stretches at `before` and `after` fit. Those between them all clash, and take up 1 to 10 Mb.
spec fn is_short_clash(chromosome: Chromosome, before: Int, after: Int) -> Bool {
  0 <= before < after - 1
    and after < chromosome.stretches.size
    and is_possible(chromosome, before)
    and is_possible(chromosome, after)
    and (every i in before + 1..after { not is_possible(chromosome, i) })
    and chromosome.stretches[after].from - chromosome.stretches[before].to <= 10
}

spec fn is_in_short_clash(chromosome: Chromosome, i: Int) -> Bool {
  any before in 0..i {
    any after in i + 1..chromosome.stretches.size { is_short_clash(chromosome, before, after) }
  }
}

// If stretch `i` is in a short clash, each cell of it that wasn't painted has the color that's
// shown just before and just after the clash. If those differ, or either isn't shown, it has none.
spec fn is_filled_from_sides(
  colors: Colors,
  chromosome: Chromosome,
  findings: [Finding],
  i: Int,
  weakest: Basis,
) -> Bool {
  0 <= i < findings.size == chromosome.stretches.size and every before in 0..i {
    every after in i + 1..findings.size {
      every strand: Strand {
        left = shown_mark(findings[before], strand, weakest)?.color
        right = shown_mark(findings[after], strand, weakest)?.color
        if is_short_clash(chromosome, before, after)
            and chromosome.stretches[i].paint_on(strand) is none {
          colors[Int(strand)] == in_common(left, right)
        }
      }
    }
  }
}

pub fn painted_across(chromosome: Chromosome, weakest: Basis) -> Chromosome {
  // No match, cousin or boundary changes, and nothing is painted outside a short clash.
  claim result.is_like(chromosome)
  claim every i, stretch in chromosome.stretches {
    every strand: Strand {
      if not is_in_short_clash(chromosome, i) {
        result.stretches[i].paint_on(strand) == stretch.paint_on(strand)
      }
    }
  }

  // Deductions never overwrite the user's paint.
  claim every i, stretch in chromosome.stretches {
    every strand: Strand {
      if stretch.paint_on(strand) is some(color) { result.stretches[i].paint_on(strand) == color }
    }
  }

  // The holes are filled by what the board showed beforehand.
  claim every i, stretch in result.stretches {
    is_filled_from_sides(stretch.paint, chromosome, analyze(chromosome).findings, i, weakest)
  }

  // A stretch that fitted still fits.
  claim every i in 0..chromosome.stretches.size {
    if is_possible(chromosome, i) { is_possible(result, i) }
  }

  findings = analyze(chromosome).findings
  painted = with_patches(chromosome, findings, weakest)
  proof patching_adds_no_clash(chromosome, painted)
  painted
}

fn with_patches(chromosome: Chromosome, findings: [Finding], weakest: Basis) -> Chromosome {
  proved require tell_clashes(findings, chromosome)
  claim is_patched(chromosome, result)
  claim every i, stretch in result.stretches {
    is_patch(stretch.paint, chromosome, i)
      and is_filled_from_sides(stretch.paint, chromosome, findings, i, weakest)
  }

  paint = List.filled_by(findings.size, i => patched(chromosome, findings, i, weakest))
  proof repainting_is_exact(chromosome, paint)
  chromosome.repainted(paint)
}

// The paint that one stretch ends up with.
fn patched(chromosome: Chromosome, findings: [Finding], i: Int, weakest: Basis) -> Colors {
  proved require tell_clashes(findings, chromosome) and 0 <= i < findings.size
  claim is_patch(result, chromosome, i)
  claim is_filled_from_sides(result, chromosome, findings, i, weakest)

  var colors = chromosome.stretches[i].paint
  (before, after) = short_clash_around(chromosome, findings, i) else return colors
  for strand in Strand.all {
    left = shown_mark(findings[before], strand, weakest)?.color
    right = shown_mark(findings[after], strand, weakest)?.color
    if colors[Int(strand)] is none and left == right { colors[Int(strand)] = left }
  }

  colors
}

// If this stretch is in a short clash, the indexes of the stretches that fit on each side of it.
fn short_clash_around(chromosome: Chromosome, findings: [Finding], i: Int) -> (Int, Int)? {
  proved require tell_clashes(findings, chromosome) and 0 <= i < findings.size
  claim if result is some((before, after)) {
    before < i < after and is_short_clash(chromosome, before, after)
  }

  claim every before in 0..i {
    every after in i + 1..findings.size {
      if is_short_clash(chromosome, before, after) { result == some((before, after)) }
    }
  }

  if not findings[i].is_clash() { return none }
  before = try findings[..i].find_last_where(finding => not finding.is_clash())
  after = i + try findings[i..].find_where(finding => not finding.is_clash())
  length = chromosome.stretches[after].from - chromosome.stretches[before].to
  if length <= longest_clash { (before, after) } else { none }
}
