// A part of a chromosome over which no copy changes grandparent, with what the user entered there.
import json { Json }
import ./family { Grandparent, Match, Pair, Strand }

// A color, or none, for each of the six copies.
pub type Colors = [Grandparent?; 6]

pub const no_colors: Colors = [none; 6]

// A match, or none, for each of the three pairs.
pub type Matches = [Match?; 3]

// Positions are in megabases (Mb). A pair's match is none until it has been entered.
pub type Stretch {
  pub readonly from: Int,
  pub readonly to: Int,
  pub readonly matches: [Match?; 3],
  pub readonly paint: Colors,
}
  claim 0 <= @from < @to
  // A maternal copy is only ever painted with the mother's parents, and a paternal with the
  // father's.
  claim every strand in Strand.all {
    if @paint[Int(strand)] is some(color) { color.side == strand.side }
  }

pub Stretch is Json

pub fn Stretch.new(from: Int, to: Int) -> Stretch {
  require 0 <= from < to

  Stretch { from, to, matches: [none; 3], paint: no_colors }
}

pub fn Stretch.length(self) -> Int { @to - @from }

pub fn Stretch.match_for(self, pair: Pair) -> Match? { @matches[Int(pair)] }

pub fn Stretch.paint_on(self, strand: Strand) -> Grandparent? { @paint[Int(strand)] }

pub fn Stretch.is_within(self, from: Int, to: Int) -> Bool { from <= @from and @to <= to }

pub spec fn Stretch.has(self, position: Int) -> Bool { @from <= position < @to }

pub fn Stretch.is_cut_by(self, position: Int) -> Bool { @from < position < @to }

pub fn Stretch.set_match(edit self, pair: Pair, level: Match?) { @matches[Int(pair)] = level }

// Paints a copy, or erases it for none. A grandparent from the other side leaves it as it was.
pub fn Stretch.set_paint(edit self, strand: Strand, color: Grandparent?) {
  spec is_refused = color is some(grandparent) and grandparent.side != strand.side
  claim every other: Strand {
    @paint_on(other)
      == if other == strand and not is_refused { color } else { old @paint_on(other) }
  }

  if color is some(grandparent) and grandparent.side != strand.side { return }
  @paint[Int(strand)] = color
}

// Whether the two are the same in all but their paint.
pub spec fn Stretch.is_like(self, other: Stretch) -> Bool {
  @from == other.from and @to == other.to and @matches == other.matches
}

pub fn Stretch.repainted(self, colors: Colors) -> Stretch {
  claim result.is_like(self)
  claim every strand: Strand {
    if colors[Int(strand)] is some(color) and color.side == strand.side {
      result.paint_on(strand) == color
    }
  }

  claim every strand: Strand {
    if colors[Int(strand)] is none { result.paint_on(strand) is none }
  }

  var stretch = Stretch { ..self, paint: no_colors }
  for strand in Strand.all { stretch.set_paint(strand, colors[Int(strand)]) }
  stretch
}

// The same matches and paint, over other positions.
pub fn Stretch.moved(self, from: Int, to: Int) -> Stretch {
  require 0 <= from < to

  Stretch { ..self, from, to }
}

pub spec fn in_common<T: Equal + Copy>(one: T?, other: T?) -> T? {
  if one == other { one } else { none }
}

// One stretch that spans this and the next, and keeps only what the two have in common.
pub fn Stretch.joined(self, next: Stretch) -> Stretch {
  require @to == next.from
  claim result.from == @from and result.to == next.to
  claim every pair: Pair {
    result.match_for(pair) == in_common(@match_for(pair), next.match_for(pair))
  }

  claim every strand: Strand {
    result.paint_on(strand) == in_common(@paint_on(strand), next.paint_on(strand))
  }

  var both = @moved(@from, next.to)
  for pair in Pair.all {
    if @match_for(pair) != next.match_for(pair) { both.set_match(pair, none) }
  }

  for strand in Strand.all {
    if @paint_on(strand) != next.paint_on(strand) { both.set_paint(strand, none) }
  }

  both
}
