// Siblings' matches stay the same if the two colors of a side trade places, or if the two sides
// do. So a painting can be right in all but its names, and only a known cousin can tell.
import ./analysis { Analysis, analyze }
import ./assignment { Assignment, carried, match_of }
import ./chromosome { Chromosome }
import ./definitions { is_possible, is_possible_alone }
import ./family { Grandparent, Pair, Side, Strand }
import ./stretch { Colors, Stretch, no_colors }

// The colors trade places within each side first, and then the sides do.
pub data Swap { paternal: Bool = false, maternal: Bool = false, sides: Bool = false }

// A swap that would help, with what it would save.
pub data Improvement { swap: Swap, clashes: Int, switches: Int }

// The smaller ones come first, and so win a tie.
const swaps: List<Swap> = [
  Swap { paternal: true },
  Swap { maternal: true },
  Swap { sides: true },
  Swap { paternal: true, maternal: true },
  Swap { paternal: true, sides: true },
  Swap { maternal: true, sides: true },
  Swap { paternal: true, maternal: true, sides: true },
]

pub fn Swap.within(side: Side) -> Swap {
  Swap { paternal: side == :paternal, maternal: side == :maternal }
}

pub fn Swap.trades_within(self, side: Side) -> Bool {
  if side == :paternal { @paternal } else { @maternal }
}

fn Swap.side(self, side: Side) -> Side {
  if not @sides { side } else if side == :paternal { :maternal } else { :paternal }
}

fn Swap.strand(self, strand: Strand) -> Strand {
  claim result.sibling == strand.sibling and (result.side != strand.side) == @sides

  strand.sibling.strand(@side(strand.side))
}

fn Swap.color(self, color: Grandparent) -> Grandparent {
  claim (result.side != color.side) == @sides

  is_grandfather = (color == color.side.grandfather()) != @trades_within(color.side)
  if is_grandfather { @side(color.side).grandfather() } else { @side(color.side).grandmother() }
}

// No swap changes how any two siblings would match.
pub proof fn swaps_keep_matches(swap: Swap, before: Assignment, after: Assignment, pair: Pair) {
  require every strand: Strand {
    carried(after, swap.strand(strand)) == swap.color(carried(before, strand))
  }

  claim match_of(after, pair) == match_of(before, pair)
}

// Each copy, and each color, has a place of its own to go to.
pub proof fn swaps_merge_nothing(swap: Swap) {
  claim every one: Strand {
    every other: Strand { (swap.strand(one) == swap.strand(other)) == (one == other) }
  }

  claim every one: Grandparent {
    every other: Grandparent { (swap.color(one) == swap.color(other)) == (one == other) }
  }
}

pub fn Swap.applied(self, chromosome: Chromosome) -> Chromosome {
  claim result.is_like(chromosome)
  claim every i, stretch in chromosome.stretches { is_swapped(self, stretch, result.stretches[i]) }

  // No painted cell is lost, and none is added.
  claim every i, stretch in chromosome.stretches {
    painted_count(result.stretches[i]) == painted_count(stretch)
  }

  chromosome.repainted(chromosome.stretches.map(stretch => @colors_for(stretch)))
}

// The paint has moved just as `swaps_keep_matches` moves an assignment.
pub spec fn is_swapped(swap: Swap, before: Stretch, after: Stretch) -> Bool {
  every strand: Strand {
    after.paint_on(swap.strand(strand)) == before.paint_on(strand).map(color => swap.color(color))
  }
}

pub spec fn painted_count(stretch: Stretch) -> Int {
  Strand.all.count(strand => stretch.paint_on(strand) is not none)
}

fn Swap.colors_for(self, stretch: Stretch) -> Colors {
  claim every strand: Strand {
    result[Int(@strand(strand))] == stretch.paint_on(strand).map(color => @color(color))
  }

  var colors = no_colors
  for strand in Strand.all {
    colors[Int(@strand(strand))] = stretch.paint_on(strand).map(color => @color(color))
  }

  colors
}

// The swap that leaves the fewest clashes, and then the fewest switches, if it beats doing nothing.
pub fn best_swap(chromosome: Chromosome) -> Improvement? {
  // A swap that's offered really helps, and saves just what's said.
  claim if result is some(better) {
    (now, after) = (analyze(chromosome), analyze(better.swap.applied(chromosome)))
    better.clashes == now.clash_count() - after.clash_count()
      and better.switches == now.switches - after.switches
      and (better.clashes > 0 or (better.clashes == 0 and better.switches > 0))
  }

  // It hides nothing. A clash that takes several stretches isn't cut short by a new one inside it,
  // and switches aren't saved by making a stretch clash, so that it's left out of the count.
  claim if result is some(better) {
    swapped = better.swap.applied(chromosome)
    every i, stretch in chromosome.stretches {
      if is_possible(chromosome, i) {
        is_possible(swapped, i) or better.clashes > 0
      } else if is_possible_alone(stretch, chromosome.cousins) {
        is_possible_alone(swapped.stretches[i], swapped.cousins)
      }
    }
  }

  if chromosome.cousins.is_empty() or not chromosome.has_paint() { return none }
  now = analyze(chromosome)
  var best: Swap? = none, least = trouble(now)
  for swap in swaps {
    invariant if best is some(kept) {
      not only_seems_to_help(now, analyze(kept.applied(chromosome)))
    }

    after = analyze(swap.applied(chromosome))
    if trouble(after) < least and not only_seems_to_help(now, after) {
      (best, least) = (swap, trouble(after))
    }
  }

  Improvement {
    swap: try best,
    clashes: now.clash_count() - least.0,
    switches: now.switches - least.1,
  }
}

// A stretch that clashes alone is cut from its neighbors, which can hide a longer clash. And the
// switches in a stretch that clashes aren't counted.
fn only_seems_to_help(now: Analysis, after: Analysis) -> Bool {
  require now.findings.size == after.findings.size

  // This keeps the proof of best_swap short.
  claim result or every i, finding in now.findings {
    if not finding.is_clash() {
      not after.findings[i].is_clash() or after.clash_count() < now.clash_count()
    } else if not finding.clashes_alone {
      not after.findings[i].clashes_alone
    }
  }

  if after.lone_clash_count() > now.lone_clash_count() { return true }
  saves_clashes = after.clash_count() < now.clash_count()
  for i, finding in now.findings {
    swapped = after.findings[i]
    if finding.is_clash() and not finding.clashes_alone and swapped.clashes_alone { return true }
    if not finding.is_clash() and swapped.is_clash() and not saves_clashes { return true }
  }

  false
}

fn trouble(analysis: Analysis) -> (Int, Int) { (analysis.clash_count(), analysis.switches) }
