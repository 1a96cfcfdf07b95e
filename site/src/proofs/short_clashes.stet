// Why painting in stretches that clash can't make another one clash.
part of short_clashes

// The findings say which stretches clash, and give no copy a color from the other side.
spec fn tell_clashes(findings: [Finding], chromosome: Chromosome) -> Bool {
  findings.size == chromosome.stretches.size and every i, finding in findings {
    finding.is_clash() == (not is_possible(chromosome, i)) and every strand: Strand {
      if finding.mark(strand) is some(mark) { mark.color.side == strand.side }
    }
  }
}

// The colors suit their copies, and differ from the stretch's paint only in a short clash's holes.
spec fn is_patch(colors: Colors, chromosome: Chromosome, i: Int) -> Bool {
  stretch = chromosome.stretches.get(i) else return false
  every strand: Strand {
    (colors[Int(strand)] is none or colors[Int(strand)]?.side == strand.side)
      and if stretch.paint_on(strand) is not none or not is_in_short_clash(chromosome, i) {
        colors[Int(strand)] == stretch.paint_on(strand)
      }
  }
}

proof fn repainting_is_exact(chromosome: Chromosome, paint: [Colors]) {
  require paint.size == chromosome.stretches.size
  require every i, colors in paint { is_patch(colors, chromosome, i) }
  claim every i, stretch in chromosome.repainted(paint).stretches { stretch.paint == paint[i] }
  claim is_patched(chromosome, chromosome.repainted(paint))
}

// No painted cell has changed, and new paint is only in stretches that clashed.
spec fn is_patched(before: Chromosome, after: Chromosome) -> Bool {
  after.is_like(before) and every i, stretch in before.stretches {
    every strand: Strand {
      if is_possible(before, i) or stretch.paint_on(strand) is not none {
        after.stretches[i].paint_on(strand) == stretch.paint_on(strand)
      }
    }
  }
}

proof fn patching_adds_no_clash(before: Chromosome, after: Chromosome) {
  require is_patched(before, after)
  require any picks: List<Assignment> { explains(before, picks) }
  claim every i in 0..before.stretches.size {
    if is_possible(before, i) { is_possible(after, i) }
  }

  prove every picks: List<Assignment> {
    if explains(before, picks) {
      every i in 0..before.stretches.size {
        if is_possible(before, i) { is_possible(after, i) }
      }
    }
  } by {
    patching_only_narrows(before, after, picks)
    prove every i in 0..before.stretches.size {
      if is_possible(before, i) { is_possible(after, i) }
    } by {
      stays_allowed(before, after, picks, i)
    }
  }
}

// More paint can only undo a tie, and never make one.
proof fn patching_only_narrows(before: Chromosome, after: Chromosome, picks: [Assignment]) {
  require is_patched(before, after) and explains(before, picks)
  claim only_narrows(before, after, picks)

  prove every i, stretch in after.stretches {
    if is_possible_alone(stretch, after.cousins) {
      is_possible_alone(before.stretches[i], before.cousins)
    }
  }

  prove every i, stretch in after.stretches {
    if is_possible(before, i) { fits_alone(stretch, after.cousins, picks[i]) }
  }
}
