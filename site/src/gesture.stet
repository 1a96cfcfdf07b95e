// The tools, and what a press and drag on the board does to a chromosome.
import ./chromosome { Chromosome }
import ./family { Grandparent, Match, Pair, Strand }
import ./stretch { Stretch }

pub type Tool = inspect | color(Grandparent) | level(Match) | eraser | scissors

pub type Lane = pair(Pair) | strand(Strand) | other

// A stroke covers every stretch from the position where it began to the one where it is now, so a
// quick drag skips none, and dragging back takes some off again.
pub type Gesture =
  | stroke(tool: Tool, lane: Lane, start: Int, end: Int)
  | cut(position: Int)
  | slide(boundary: Int, position: Int)

pub fn Tool.works_on(self, lane: Lane) -> Bool {
  match (self, lane) {
    (:color(grandparent), :strand(strand)) => grandparent.side == strand.side
    (:level(_), :pair(_)) => true
    (:eraser, :pair(_) | :strand(_)) => true
    (:scissors, _) => true
    else => false
  }
}

pub fn Tool.pressed(self, lane: Lane, position: Int) -> Gesture {
  if self == :scissors { :cut(position) } else { :stroke(self, lane, position, position) }
}

pub fn Gesture.position(self) -> Int {
  match self {
    :stroke(_, _, _, position) | :cut(position) | :slide(_, position) => position
  }
}

pub fn Gesture.moved_to(self, position: Int) -> Gesture {
  match self {
    :stroke(tool, lane, start, _) => :stroke(tool, lane, start, position)
    :cut(_) => :cut(position)
    :slide(boundary, _) => :slide(boundary, position)
  }
}

pub fn Gesture.apply(self, edit chromosome: Chromosome) {
  claim chromosome.cousins == old chromosome.cousins
    and chromosome.length() == old chromosome.length()
  claim if self is :cut(_) {
    chromosome.has_paint_of(old chromosome) and chromosome.has_matches_of(old chromosome)
  }

  claim if self is :stroke(tool, lane, start, end) {
    first = (old chromosome).index_at(min(start, end))
    last = (old chromosome).index_at(max(start, end))
    is_stroked(old chromosome, tool, lane, first, last + 1, chromosome)
  }

  match self {
    :stroke(tool, lane, start, end) => {
      (first, last) = (chromosome.index_at(min(start, end)), chromosome.index_at(max(start, end)))
      for index in first..last + 1 { tool.touch(lane, index, edit chromosome) }
    }
    :cut(position) => chromosome.split(position)
    :slide(boundary, position) => chromosome.move_boundary(boundary, position)
  }
}

// The stretches in `from..to` have been touched, and the others are as they were.
pub spec fn is_stroked(
  before: Chromosome,
  tool: Tool,
  lane: Lane,
  from: Int,
  to: Int,
  after: Chromosome,
) -> Bool {
  after.cousins == before.cousins
    and after.stretches.size == before.stretches.size
    and every i, stretch in before.stretches {
      if from <= i < to {
        is_touched(stretch, tool, lane, after.stretches[i])
      } else {
        after.stretches[i] == stretch
      }
    }
}

// A tool changes only the cell in its lane, and a brush from the other side doesn't change that.
pub spec fn is_touched(before: Stretch, tool: Tool, lane: Lane, after: Stretch) -> Bool {
  has_its_paint = every strand: Strand {
    after.paint_on(strand) == match tool {
      :color(color) if lane == :strand(strand) and color.side == strand.side => some(color)
      :eraser if lane == :strand(strand) => none
      else => before.paint_on(strand)
    }
  }

  has_its_matches = every pair: Pair {
    after.match_for(pair) == match tool {
      :level(level) if lane == :pair(pair) => some(level)
      :eraser if lane == :pair(pair) => none
      else => before.match_for(pair)
    }
  }

  after.from == before.from and after.to == before.to and has_its_paint and has_its_matches
}

fn Tool.touch(self, lane: Lane, index: Int, edit chromosome: Chromosome) {
  claim is_stroked(old chromosome, self, lane, index, index + 1, chromosome)

  match (self, lane) {
    (:color(grandparent), :strand(strand)) => chromosome.set_paint(index, strand, grandparent)
    (:level(level), :pair(pair)) => chromosome.set_match(index, pair, level)
    (:eraser, :strand(strand)) => chromosome.set_paint(index, strand, none)
    (:eraser, :pair(pair)) => chromosome.set_match(index, pair, none)
    else => {}
  }
}
