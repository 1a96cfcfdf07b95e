// How much of a sibling's DNA has been traced to each grandparent.
import ./analysis { Analysis, Basis }
import ./chromosome { Chromosome }
import ./coloring { shown_marks }
import ./family { Grandparent, Sibling }

// The share is of both copies of all these chromosomes, so a side's two add up to at most 50%.
// A guess is only one of several that tie, so it never counts.
pub fn percent_from(
  grandparent: Grandparent,
  sibling: Sibling,
  chromosomes: [Chromosome],
  analyses: [Analysis],
  weakest: Basis,
) -> F64 {
  var traced = 0
  for index, chromosome in chromosomes {
    marks = shown_marks(analyses[index], sibling.strand(grandparent.side), weakest)
    for i, stretch in chromosome.stretches {
      mark = marks[i] else continue
      if mark.color == grandparent and mark.basis != :guessed { traced += stretch.length() }
    }
  }

  100.0 * F64(traced) / F64(2 * chromosomes.sum(chromosome => chromosome.length()))
}
