// All that the user has entered for one chromosome. Nothing that's deduced is kept here.
import json { Json }
import ./cousin { Cousin }
import ./family { Grandparent, Match, Pair, Strand }
import ./stretch { Colors, Stretch, no_colors }

pub type Chromosome { pub readonly stretches: List<Stretch>, pub readonly cousins: List<Cousin> }
  // The stretches run from one end to the other, with no gap or overlap.
  claim not @stretches.is_empty() and @stretches[0].from == 0
  claim every i in 1..@stretches.size { @stretches[i - 1].to == @stretches[i].from }
  // A cousin's segment never ends inside a stretch, so it speaks for all of one or for none of it.
  // allow(slow-guard): a chromosome has at most one stretch for each of its 249 or fewer Mb.
  claim every cousin in @cousins {
    every stretch in @stretches {
      not stretch.is_cut_by(cousin.from) and not stretch.is_cut_by(cousin.to)
    }
  }

pub Chromosome is Json

pub proof fn stretches_are_in_order(chromosome: Chromosome, earlier: Int, later: Int) {
  require 0 <= earlier < later < chromosome.stretches.size
  claim chromosome.stretches[earlier].to <= chromosome.stretches[later].from

  if earlier + 1 < later { stretches_are_in_order(chromosome, earlier, later - 1) }
}

pub fn Chromosome.new(length: Int) -> Chromosome {
  require length > 0

  Chromosome { stretches: [Stretch(0, length)], cousins: [] }
}

pub fn Chromosome.length(self) -> Int { @stretches[@stretches.size - 1].to }

// The index of the stretch that has this position. Past either end, it's the nearest one.
pub fn Chromosome.index_at(self, position: Int) -> Int {
  claim 0 <= result < @stretches.size

  @stretches.find_where(stretch => position < stretch.to) else (@stretches.size - 1)
}

pub fn Chromosome.set_paint(edit self, index: Int, strand: Strand, color: Grandparent?) {
  @stretches[index].set_paint(strand, color)
}

pub fn Chromosome.has_paint(self) -> Bool { @stretches.any(stretch => stretch.paint != no_colors) }

// The same matches and cousins, with new paint for each stretch.
pub fn Chromosome.repainted(self, paint: [Colors]) -> Chromosome {
  require paint.size == @stretches.size

  stretches = List.filled_by(paint.size, i => @stretches[i].repainted(paint[i]))
  Chromosome { stretches, cousins: copy @cousins }
}

pub fn Chromosome.unpainted(self) -> Chromosome { @repainted(@stretches.map(_ => no_colors)) }

pub fn Chromosome.set_match(edit self, index: Int, pair: Pair, level: Match?) {
  @stretches[index].set_match(pair, level)
}

// Both halves keep the matches and the paint. It does nothing where there's a boundary already.
pub fn Chromosome.split(edit self, position: Int) {
  claim every stretch in @stretches { not stretch.is_cut_by(position) }
  claim every other: Int {
    if every stretch in old @stretches { not stretch.is_cut_by(other) } {
      every stretch in @stretches { not stretch.is_cut_by(other) }
    }
  }

  index = @stretches.find_where(stretch => stretch.is_cut_by(position)) else return
  whole = @stretches[index]
  @stretches[index] = whole.moved(whole.from, position)
  @stretches.insert(index + 1, whole.moved(position, whole.to))
}

// The cousin, if any, whose segment ends at this position and so holds its boundary in place.
pub fn Chromosome.pinned_by(self, position: Int) -> Cousin? {
  @cousins.first_where(cousin => cousin.from == position or cousin.to == position)
}

// A boundary is known by the index of the stretch that it begins.
pub fn Chromosome.is_loose(self, boundary: Int) -> Bool {
  0 < boundary < @stretches.size and @pinned_by(@stretches[boundary].from) is none
}

// Moves a boundary as near to a position as it can go while both of its stretches remain.
pub fn Chromosome.move_boundary(edit self, boundary: Int, toward: Int) {
  if not @is_loose(boundary) { return }
  (left, right) = (@stretches[boundary - 1], @stretches[boundary])
  position = toward.clamp(left.from + 1, right.to - 1)
  @stretches[boundary - 1] = left.moved(left.from, position)
  @stretches[boundary] = right.moved(position, right.to)
}

pub fn Chromosome.remove_boundary(edit self, boundary: Int) {
  if not @is_loose(boundary) { return }
  @stretches[boundary - 1] = @stretches[boundary - 1].joined(@stretches[boundary])
  _ = @stretches.remove(boundary)
}

// Sets a pair's match between two positions, as a testing company reports it.
pub fn Chromosome.enter_match(edit self, pair: Pair, level: Match?, from: Int, to: Int) {
  @split(from)
  @split(to)
  for index in 0..@stretches.size {
    if @stretches[index].is_within(from, to) { @set_match(index, pair, level) }
  }
}

// A report only lists where a pair does match, so this finishes entering one.
pub fn Chromosome.match_blanks_on_neither(edit self, pair: Pair) {
  for index in 0..@stretches.size {
    if @stretches[index].match_for(pair) is none { @set_match(index, pair, :neither) }
  }
}

pub fn Chromosome.add_cousin(edit self, cousin: Cousin) {
  require cousin.to <= @length()

  @split(cousin.from)
  @split(cousin.to)
  @cousins.push(cousin)
}

// The boundaries at the segment's ends go with it, unless they mark some other change.
pub fn Chromosome.remove_cousin(edit self, index: Int) {
  cousin = @cousins.remove(index)
  for position in [cousin.from, cousin.to] {
    boundary = @stretches.find_where(stretch => stretch.from == position) else continue
    if boundary == 0 { continue }
    (left, right) = (@stretches[boundary - 1], @stretches[boundary])
    if left.matches == right.matches and left.paint == right.paint { @remove_boundary(boundary) }
  }
}

// The original may have gone, as when another tab removed it, and then this just adds the cousin.
pub fn Chromosome.replace_cousin(edit self, original: Cousin?, cousin: Cousin) {
  if @cousins.find_where(other => other == original) is some(index) { @remove_cousin(index) }
  @add_cousin(cousin)
}
