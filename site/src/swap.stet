// Siblings' matches stay the same if the two colors of a side trade places, or if the two sides
// do. So a painting can be right in all but its names, and only a known cousin can tell.
import ./assignment { Assignment, carried, match_of }
import ./chromosome { Chromosome, is_split }
import ./family { Grandparent, Pair, Side, Strand }
import ./standing { Standing, is_standing_of, splitting_keeps_standing, standing_of }
import ./stretch { Colors, Stretch, no_colors }

part proofs/swap

// The colors trade places within each side first, and then the sides do.
pub data Swap { paternal: Bool = false, maternal: Bool = false, sides: Bool = false }

// A swap that would help, with the megabases that it would mend, those that it would make clash,
// and the switches that it would save.
pub data Improvement { swap: Swap, mended: Int, broken: Int, switches: Int }

// The smaller ones come first, and so win a tie.
const swaps: List<Swap> = [
  Swap { paternal: true },
  Swap { maternal: true },
  Swap { sides: true },
  Swap { paternal: true, maternal: true },
  Swap { paternal: true, sides: true },
  Swap { maternal: true, sides: true },
  Swap { paternal: true, maternal: true, sides: true },
]

pub fn Swap.within(side: Side) -> Swap {
  Swap { paternal: side == :paternal, maternal: side == :maternal }
}

pub fn Swap.trades_within(self, side: Side) -> Bool {
  if side == :paternal { @paternal } else { @maternal }
}

fn Swap.side(self, side: Side) -> Side {
  if not @sides { side } else if side == :paternal { :maternal } else { :paternal }
}

fn Swap.strand(self, strand: Strand) -> Strand {
  claim result.sibling == strand.sibling and (result.side != strand.side) == @sides

  strand.sibling.strand(@side(strand.side))
}

fn Swap.color(self, color: Grandparent) -> Grandparent {
  claim (result.side != color.side) == @sides

  is_grandfather = (color == color.side.grandfather()) != @trades_within(color.side)
  if is_grandfather { @side(color.side).grandfather() } else { @side(color.side).grandmother() }
}

// No swap changes how any two siblings would match.
pub proof fn swaps_keep_matches(swap: Swap, before: Assignment, after: Assignment, pair: Pair) {
  require every strand: Strand {
    carried(after, swap.strand(strand)) == swap.color(carried(before, strand))
  }

  claim match_of(after, pair) == match_of(before, pair)
}

// Each copy, and each color, has a place of its own to go to.
pub proof fn swaps_merge_nothing(swap: Swap) {
  claim every one: Strand {
    every other: Strand { (swap.strand(one) == swap.strand(other)) == (one == other) }
  }

  claim every one: Grandparent {
    every other: Grandparent { (swap.color(one) == swap.color(other)) == (one == other) }
  }
}

pub fn Swap.applied(self, chromosome: Chromosome) -> Chromosome {
  claim result.is_like(chromosome)
  claim every i, stretch in chromosome.stretches { is_swapped(self, stretch, result.stretches[i]) }

  // No painted cell is lost, and none is added.
  claim every i, stretch in chromosome.stretches {
    painted_count(result.stretches[i]) == painted_count(stretch)
  }

  chromosome.repainted(chromosome.stretches.map(stretch => @colors_for(stretch)))
}

// The paint has moved just as `swaps_keep_matches` moves an assignment.
pub spec fn is_swapped(swap: Swap, before: Stretch, after: Stretch) -> Bool {
  every strand: Strand {
    after.paint_on(swap.strand(strand)) == before.paint_on(strand).map(color => swap.color(color))
  }
}

pub spec fn painted_count(stretch: Stretch) -> Int {
  Strand.all.count(strand => stretch.paint_on(strand) is not none)
}

fn Swap.colors_for(self, stretch: Stretch) -> Colors {
  claim every strand: Strand {
    result[Int(@strand(strand))] == stretch.paint_on(strand).map(color => @color(color))
  }

  var colors = no_colors
  for strand in Strand.all {
    colors[Int(@strand(strand))] = stretch.paint_on(strand).map(color => @color(color))
  }

  colors
}

// The swap that leaves the fewest megabases clashing, and then the fewest switches, if it beats
// doing nothing.
pub fn best_swap(chromosome: Chromosome) -> Improvement? {
  claim if result is some(better) {
    (now, after) = (standing_of(chromosome), standing_of(better.swap.applied(chromosome)))
    helps_as_said(better, now, after) and hides_nothing(better, now, after)
  }

  if chromosome.cousins.is_empty() or not chromosome.has_paint() { return none }
  best_of(standing_of(chromosome), outcomes_of(chromosome))
}

fn outcomes_of(chromosome: Chromosome) -> List<(Swap, Standing)> {
  claim result.size == swaps.size and every i, swap in swaps {
    result[i].0 == swap and is_standing_of(result[i].1, swap.applied(chromosome))
  }

  swaps.map(swap => (swap, standing_of(swap.applied(chromosome))))
}

fn best_of(now: Standing, outcomes: [(Swap, Standing)]) -> Improvement? {
  outcomes
    .filter_map(((swap, after)) => improvement(swap, now, after))
    .max_by(better => (better.mended - better.broken, better.switches))
}

// It mends, breaks and saves just what's said. It mends more than it breaks, or else it saves
// switches and does neither.
pub spec fn helps_as_said(better: Improvement, now: Standing, after: Standing) -> Bool {
  now.megabases.size == after.megabases.size
    and better.mended == after.fitting_beyond(now)
    and better.broken == now.fitting_beyond(after)
    and better.switches == now.switches - after.switches
    and (better.mended > better.broken
      or (better.mended == 0 and better.broken == 0 and better.switches > 0))
}

// A clash that takes several stretches isn't cut short by a new one inside it, and switches aren't
// saved by making a stretch clash, so that it's left out of the count.
pub spec fn hides_nothing(better: Improvement, now: Standing, after: Standing) -> Bool {
  after.length_that(:clashes_alone) <= now.length_that(:clashes_alone)
    and every position, fit in now.megabases {
      match fit {
        :fits => after.megabases.get(position) == :fits or better.mended > better.broken
        :clashes_with_neighbors => after.megabases.get(position) != :clashes_alone
        :clashes_alone => true
      }
    }
}

fn improvement(swap: Swap, now: Standing, after: Standing) -> Improvement? {
  require now.megabases.size == after.megabases.size
  claim if result is some(better) {
    better.swap == swap and helps_as_said(better, now, after) and hides_nothing(better, now, after)
  }

  if hides_clashes(now, after) { return none }
  (mended, broken) = (after.fitting_beyond(now), now.fitting_beyond(after))
  switches = now.switches - after.switches

  // Moving a clash only seems to save switches, since those in a clashing stretch aren't counted.
  helps = mended > broken or (broken == 0 and switches > 0)
  if helps { Improvement { swap, mended, broken, switches } } else { none }
}

// A stretch that clashes alone is cut from its neighbors, which can hide a longer clash.
fn hides_clashes(now: Standing, after: Standing) -> Bool {
  require now.megabases.size == after.megabases.size

  // These tell the proof of `improvement` what the loop has found.
  claim result or after.length_that(:clashes_alone) <= now.length_that(:clashes_alone)
  claim result or every position, fit in now.megabases {
    fit != :clashes_with_neighbors or after.megabases[position] != :clashes_alone
  }

  for position, fit in now.megabases {
    if fit == :clashes_with_neighbors and after.megabases[position] == :clashes_alone {
      return true
    }
  }

  after.length_that(:clashes_alone) > now.length_that(:clashes_alone)
}
