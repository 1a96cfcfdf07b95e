// The tools, and what a stroke of one along a lane does to a chromosome.
import ./chromosome { Chromosome }
import ./family { Grandparent, Match, Pair, Strand }

pub type Tool = inspect | color(Grandparent) | level(Match) | eraser

pub type Lane = pair(Pair) | strand(Strand) | other

// A stroke covers every stretch from the one where it began to the one where it is now, so a quick
// drag skips none, and dragging back takes some off again.
pub data Stroke { tool: Tool, lane: Lane, start: Int, end: Int }

pub fn Tool.works_on(self, lane: Lane) -> Bool {
  match (self, lane) {
    (:color(grandparent), :strand(strand)) => grandparent.side == strand.side
    (:level(_), :pair(_)) => true
    (:eraser, :pair(_) | :strand(_)) => true
    else => false
  }
}

pub fn Stroke.apply(self, edit chromosome: Chromosome) {
  for index in min(@start, @end)..=max(@start, @end) {
    match (@tool, @lane) {
      (:color(grandparent), :strand(strand)) => chromosome.set_paint(index, strand, grandparent)
      (:level(level), :pair(pair)) => chromosome.set_match(index, pair, level)
      (:eraser, :strand(strand)) => chromosome.set_paint(index, strand, none)
      (:eraser, :pair(pair)) => chromosome.set_match(index, pair, none)
      else => {}
    }
  }
}
