// The tools, and what a press and drag on the board does to a chromosome.
import ./chromosome { Chromosome }
import ./family { Grandparent, Match, Pair, Strand }

pub type Tool = inspect | color(Grandparent) | level(Match) | eraser | scissors

pub type Lane = pair(Pair) | strand(Strand) | other

// A stroke covers every stretch from the position where it began to the one where it is now, so a
// quick drag skips none, and dragging back takes some off again.
pub type Gesture =
  | stroke(tool: Tool, lane: Lane, start: Int, end: Int)
  | cut(position: Int)
  | slide(boundary: Int, position: Int)

pub fn Tool.works_on(self, lane: Lane) -> Bool {
  match (self, lane) {
    (:color(grandparent), :strand(strand)) => grandparent.side == strand.side
    (:level(_), :pair(_)) => true
    (:eraser, :pair(_) | :strand(_)) => true
    (:scissors, _) => true
    else => false
  }
}

pub fn Tool.pressed(self, lane: Lane, position: Int) -> Gesture {
  if self == :scissors { :cut(position) } else { :stroke(self, lane, position, position) }
}

pub fn Gesture.position(self) -> Int {
  match self {
    :stroke(_, _, _, position) | :cut(position) | :slide(_, position) => position
  }
}

pub fn Gesture.moved_to(self, position: Int) -> Gesture {
  match self {
    :stroke(tool, lane, start, _) => :stroke(tool, lane, start, position)
    :cut(_) => :cut(position)
    :slide(boundary, _) => :slide(boundary, position)
  }
}

pub fn Gesture.apply(self, edit chromosome: Chromosome) {
  match self {
    :stroke(tool, lane, start, end) => {
      (first, last) = (chromosome.index_at(min(start, end)), chromosome.index_at(max(start, end)))
      for index in first..=last { tool.touch(lane, index, edit chromosome) }
    }
    :cut(position) => chromosome.split(position)
    :slide(boundary, position) => chromosome.move_boundary(boundary, position)
  }
}

fn Tool.touch(self, lane: Lane, index: Int, edit chromosome: Chromosome) {
  match (self, lane) {
    (:color(grandparent), :strand(strand)) => chromosome.set_paint(index, strand, grandparent)
    (:level(level), :pair(pair)) => chromosome.set_match(index, pair, level)
    (:eraser, :strand(strand)) => chromosome.set_paint(index, strand, none)
    (:eraser, :pair(pair)) => chromosome.set_match(index, pair, none)
    else => {}
  }
}
