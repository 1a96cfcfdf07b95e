// Siblings' matches stay the same if the two colors of a side trade places, or if the two sides
// do. So a painting can be right in all but its names, and only a known cousin can tell.
import ./analysis { analyze }
import ./assignment { Assignment, carried, match_of }
import ./chromosome { Chromosome }
import ./family { Grandparent, Pair, Side, Strand }
import ./stretch { Colors, Stretch, no_colors }

// The colors trade places within each side first, and then the sides do.
pub data Swap { paternal: Bool = false, maternal: Bool = false, sides: Bool = false }

// A swap that would help, with what it would save.
pub data Improvement { swap: Swap, clashes: Int, switches: Int }

// The smaller ones come first, and so win a tie.
const swaps: List<Swap> = [
  Swap { paternal: true },
  Swap { maternal: true },
  Swap { sides: true },
  Swap { paternal: true, maternal: true },
  Swap { paternal: true, sides: true },
  Swap { maternal: true, sides: true },
  Swap { paternal: true, maternal: true, sides: true },
]

pub fn Swap.within(side: Side) -> Swap {
  Swap { paternal: side == :paternal, maternal: side == :maternal }
}

pub fn Swap.trades_within(self, side: Side) -> Bool {
  if side == :paternal { @paternal } else { @maternal }
}

fn Swap.side(self, side: Side) -> Side {
  if not @sides { side } else if side == :paternal { :maternal } else { :paternal }
}

fn Swap.strand(self, strand: Strand) -> Strand { strand.sibling.strand(@side(strand.side)) }

fn Swap.color(self, color: Grandparent) -> Grandparent {
  is_grandfather = (color == color.side.grandfather()) != @trades_within(color.side)
  if is_grandfather { @side(color.side).grandfather() } else { @side(color.side).grandmother() }
}

// No swap changes how any two siblings would match.
pub proof fn swaps_keep_matches(swap: Swap, before: Assignment, after: Assignment, pair: Pair) {
  require every strand: Strand {
    carried(after, swap.strand(strand)) == swap.color(carried(before, strand))
  }

  claim match_of(after, pair) == match_of(before, pair)
}

pub fn Swap.applied(self, chromosome: Chromosome) -> Chromosome {
  chromosome.repainted(chromosome.stretches.map(stretch => @colors_for(stretch)))
}

fn Swap.colors_for(self, stretch: Stretch) -> Colors {
  var colors = no_colors
  for strand in Strand.all {
    colors[Int(@strand(strand))] = stretch.paint_on(strand).map(color => @color(color))
  }

  colors
}

// The swap that leaves the fewest clashes, and then the fewest switches, if it beats doing nothing.
pub fn best_swap(chromosome: Chromosome) -> Improvement? {
  if chromosome.cousins.is_empty() or not chromosome.has_paint() { return none }
  now = trouble(chromosome)
  swap = try swaps.min_by(swap => trouble(swap.applied(chromosome)))
  after = trouble(swap.applied(chromosome))
  if after >= now { return none }
  Improvement { swap, clashes: now.0 - after.0, switches: now.1 - after.1 }
}

fn trouble(chromosome: Chromosome) -> (Int, Int) {
  analysis = analyze(chromosome)
  (analysis.clash_count(), analysis.switches)
}
