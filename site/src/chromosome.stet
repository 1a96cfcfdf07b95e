// All that the user has entered for one chromosome. Nothing that's deduced is kept here.
import json { Json }
import ./cousin { Cousin }
import ./family { Grandparent, Match, Pair, Strand }
import ./stretch { Colors, Matches, Stretch, in_common, no_colors }

part proofs/chromosome

pub type Chromosome { pub readonly stretches: List<Stretch>, pub readonly cousins: List<Cousin> }
  // The stretches run from one end to the other, with no gap or overlap.
  claim not @stretches.is_empty() and @stretches[0].from == 0
  claim every i in 1..@stretches.size { @stretches[i - 1].to == @stretches[i].from }
  // A cousin's segment never ends inside a stretch, so it speaks for all of one or for none of it.
  // allow(slow-guard): a chromosome has at most one stretch for each of its 249 or fewer Mb.
  claim every cousin in @cousins {
    every stretch in @stretches {
      not stretch.is_cut_by(cousin.from) and not stretch.is_cut_by(cousin.to)
    }
  }

pub Chromosome is Json

// The edits' claims are about positions, so that they hold however the stretches are cut.
pub spec fn Chromosome.stretch_at(self, position: Int) -> Stretch? {
  @stretches.first_where(stretch => stretch.has(position))
}

pub spec fn Chromosome.paint_at(self, position: Int, strand: Strand) -> Grandparent? {
  (try @stretch_at(position)).paint_on(strand)
}

pub spec fn Chromosome.match_at(self, position: Int, pair: Pair) -> Match? {
  (try @stretch_at(position)).match_for(pair)
}

pub spec fn Chromosome.has_paint_of(self, other: Chromosome) -> Bool {
  @length() == other.length() and every position: Int {
    every strand: Strand {
      @paint_at(position, strand) == other.paint_at(position, strand)
    }
  }
}

pub spec fn Chromosome.has_matches_of(self, other: Chromosome) -> Bool {
  @length() == other.length() and every position: Int {
    every pair: Pair { @match_at(position, pair) == other.match_at(position, pair) }
  }
}

pub fn Chromosome.new(length: Int) -> Chromosome {
  require length > 0

  Chromosome { stretches: [Stretch(0, length)], cousins: [] }
}

pub fn Chromosome.length(self) -> Int { @stretches[@stretches.size - 1].to }

// The index of the stretch that has this position. Past either end, it's the nearest one.
pub fn Chromosome.index_at(self, position: Int) -> Int {
  claim 0 <= result < @stretches.size
  claim result == 0 or @stretches[result].from <= position
  claim result == @stretches.size - 1 or position < @stretches[result].to

  @stretches.find_where(stretch => position < stretch.to) else (@stretches.size - 1)
}

pub fn Chromosome.matches_by_megabase(self) -> List<Matches> {
  claim result.size == @length() and every position, levels in result {
    every pair: Pair { levels[Int(pair)] == @match_at(position, pair) }
  }

  List.filled_by(@length(), position => @stretches[@index_at(position)].matches)
}

pub fn Chromosome.set_paint(edit self, index: Int, strand: Strand, color: Grandparent?) {
  @stretches[index].set_paint(strand, color)
}

pub fn Chromosome.has_paint(self) -> Bool { @stretches.any(stretch => stretch.paint != no_colors) }

// Whether the two are the same in all but their paint.
pub spec fn Chromosome.is_like(self, other: Chromosome) -> Bool {
  @cousins == other.cousins
    and @stretches.size == other.stretches.size
    and every i, stretch in @stretches { stretch.is_like(other.stretches[i]) }
}

// The same matches and cousins, with new paint for each stretch.
pub fn Chromosome.repainted(self, paint: [Colors]) -> Chromosome {
  require paint.size == @stretches.size
  claim result.is_like(self)

  stretches = List.filled_by(paint.size, i => @stretches[i].repainted(paint[i]))
  Chromosome { stretches, cousins: copy @cousins }
}

pub fn Chromosome.unpainted(self) -> Chromosome {
  claim result.is_like(self) and not result.has_paint()

  @repainted(@stretches.map(_ => no_colors))
}

pub fn Chromosome.set_match(edit self, index: Int, pair: Pair, level: Match?) {
  @stretches[index].set_match(pair, level)
}

// Both halves keep the matches and the paint. It does nothing where there's a boundary already.
pub fn Chromosome.split(edit self, position: Int) {
  claim @has_paint_of(old self) and @has_matches_of(old self) and @cousins == old @cousins
  claim self == old self or any index: Int { is_split(old self, index, self) }
  claim every stretch in @stretches { not stretch.is_cut_by(position) }
  claim every other: Int {
    if every stretch in old @stretches { not stretch.is_cut_by(other) } {
      every stretch in @stretches { not stretch.is_cut_by(other) }
    }
  }

  index = @stretches.find_where(stretch => stretch.is_cut_by(position)) else return
  whole = @stretches[index]
  @stretches[index] = whole.moved(whole.from, position)
  @stretches.insert(index + 1, whole.moved(position, whole.to))
  proof splitting_changes_no_position(old self, index, self)
}

// The cousin, if any, whose segment ends at this position and so holds its boundary in place.
pub fn Chromosome.pinned_by(self, position: Int) -> Cousin? {
  @cousins.first_where(cousin => cousin.from == position or cousin.to == position)
}

// A boundary is known by the index of the stretch that it begins.
pub fn Chromosome.is_loose(self, boundary: Int) -> Bool {
  0 < boundary < @stretches.size and @pinned_by(@stretches[boundary].from) is none
}

// Whether a boundary has the same matches and paint on both sides.
pub fn Chromosome.is_idle(self, boundary: Int) -> Bool {
  0 < boundary < @stretches.size
    and @stretches[boundary - 1].matches == @stretches[boundary].matches
    and @stretches[boundary - 1].paint == @stretches[boundary].paint
}

// Moves a boundary as near to a position as it can go while both of its stretches remain.
pub fn Chromosome.move_boundary(edit self, boundary: Int, toward: Int) {
  claim @cousins == old @cousins and @length() == old @length()
  claim @stretches.size == old @stretches.size and every i, stretch in old @stretches {
    @stretches[i].paint == stretch.paint
      and @stretches[i].matches == stretch.matches
      and (i == boundary or @stretches[i].from == stretch.from)
  }

  claim if old @is_loose(boundary)
      and old @stretches[boundary - 1].from < toward < old @stretches[boundary].to {
    @stretches[boundary].from == toward
  }

  if not @is_loose(boundary) { return }
  (left, right) = (@stretches[boundary - 1], @stretches[boundary])
  position = toward.clamp(left.from + 1, right.to - 1)
  @stretches[boundary - 1] = left.moved(left.from, position)
  @stretches[boundary] = right.moved(position, right.to)
}

// Two stretches have become one that has what they had in common, and the others are as they were.
pub spec fn is_joined(before: Chromosome, boundary: Int, after: Chromosome) -> Bool {
  0 < boundary < before.stretches.size
    and after.stretches.size == before.stretches.size - 1
    and every i, stretch in after.stretches {
      stretch
        == if i == boundary - 1 {
          before.stretches[i].joined(before.stretches[boundary])
        } else {
          before.stretches[if i < boundary { i } else { i + 1 }]
        }
    }
}

pub fn Chromosome.remove_boundary(edit self, boundary: Int) {
  claim @cousins == old @cousins and @length() == old @length()
  claim if old @is_loose(boundary) { is_joined(old self, boundary, self) } else { self == old self }
  claim if old @is_idle(boundary) { @has_paint_of(old self) and @has_matches_of(old self) }

  if not @is_loose(boundary) { return }
  @stretches[boundary - 1] = @stretches[boundary - 1].joined(@stretches[boundary])
  _ = @stretches.remove(boundary)
  prove if old @is_idle(boundary) { @has_paint_of(old self) and @has_matches_of(old self) } by {
    splitting_changes_no_position(self, boundary - 1, old self)
  }
}

// Every boundary marks a change of matches or paint, or the end of a cousin's segment.
pub spec fn Chromosome.is_tidy(self) -> Bool {
  every boundary in 1..@stretches.size { not (@is_idle(boundary) and @is_loose(boundary)) }
}

pub fn Chromosome.remove_idle_boundaries(edit self) {
  claim @has_paint_of(old self) and @has_matches_of(old self) and @cousins == old @cousins
  claim @is_tidy()

  for boundary in reverse 1..@stretches.size {
    if @is_idle(boundary) { @remove_boundary(boundary) }
  }
}

// Sets a pair's match between two positions, as a testing company reports it.
pub fn Chromosome.enter_match(edit self, pair: Pair, level: Match?, from: Int, to: Int) {
  claim @has_paint_of(old self) and @cousins == old @cousins
  claim every position in 0..@length() {
    every other: Pair {
      is_entered = other == pair and from <= position < to
      @match_at(position, other) == if is_entered { level } else { old @match_at(position, other) }
    }
  }

  @split(from)
  @split(to)
  spec cut = self
  for index in 0..@stretches.size {
    if @stretches[index].is_within(from, to) { @set_match(index, pair, level) }
  }

  proof entering_sets_each_position(cut, self, pair, level, from, to)
}

// Replaces all the matches with those that are given for each megabase.
pub fn Chromosome.replace_matches(edit self, matches: [Matches]) {
  require matches.size == @length()
  claim @has_paint_of(old self) and @cousins == old @cousins and @is_tidy()
  claim every position, levels in matches {
    every pair: Pair { @match_at(position, pair) == levels[Int(pair)] }
  }

  for position, levels in matches {
    for pair in Pair.all {
      @enter_match(pair, levels[Int(pair)], position, position + 1)
    }
  }

  @remove_idle_boundaries()
}

// A report only lists where a pair does match, so this finishes entering one.
pub fn Chromosome.match_blanks_on_neither(edit self, pair: Pair) {
  claim @has_paint_of(old self) and @cousins == old @cousins
  claim every position in 0..@length() {
    every other: Pair {
      before = old @match_at(position, other)
      @match_at(position, other)
        == if other == pair and before is none { some(Match.neither) } else { before }
    }
  }

  for index in 0..@stretches.size {
    if @stretches[index].match_for(pair) is none { @set_match(index, pair, :neither) }
  }
}

pub fn Chromosome.add_cousin(edit self, cousin: Cousin) {
  require cousin.to <= @length()
  claim @has_paint_of(old self) and @has_matches_of(old self)
  claim @cousins == old @cousins + [cousin]

  @split(cousin.from)
  @split(cousin.to)
  @cousins.push(cousin)
}

// The boundaries at the segment's ends go with it, unless they mark some other change.
pub fn Chromosome.remove_cousin(edit self, index: Int) {
  require 0 <= index < @cousins.size
  claim @has_paint_of(old self) and @has_matches_of(old self)
  claim @cousins == (old @cousins)[..index] + (old @cousins)[index + 1..]

  cousin = @cousins.remove(index)
  for position in [cousin.from, cousin.to] {
    boundary = @stretches.find_where(stretch => stretch.from == position) else continue
    if @is_idle(boundary) { @remove_boundary(boundary) }
  }
}

// The original may have gone, as when another tab removed it, and then this just adds the cousin.
pub fn Chromosome.replace_cousin(edit self, original: Cousin?, cousin: Cousin) {
  claim @has_paint_of(old self) and @has_matches_of(old self)
  claim @cousins == match (old @cousins).find_where(other => other == original) {
    some(index) => (old @cousins)[..index] + (old @cousins)[index + 1..] + [cousin]
    none => old @cousins + [cousin]
  }

  if @cousins.find_where(other => other == original) is some(index) { @remove_cousin(index) }
  @add_cousin(cousin)
}

// The new segments go where that name's first one was, so that doing it again reorders nothing.
pub fn Chromosome.replace_segments(edit self, name: Str, segments: [Cousin]) {
  require every segment in segments { segment.name == name }
  claim @has_paint_of(old self) and @has_matches_of(old self) and @is_tidy()
  claim @cousins == with_segments(old @cousins, name, segments)
  claim @cousins.filter(it => it.name != name) == (old @cousins).filter(it => it.name != name)
  claim every cousin in @cousins { cousin.name != name or segments.has(cousin) }
  claim every segment in segments { @cousins.has(segment) }

  for done, segment in segments {
    invariant every earlier in segments[..done] {
      every stretch in @stretches {
        not stretch.is_cut_by(earlier.from) and not stretch.is_cut_by(earlier.to)
      }
    }

    @split(segment.from)
    @split(segment.to)
  }

  place = @cousins.find_where(it => it.name == name) else @cousins.size
  proof replacing_keeps_others(@cousins, name, segments)
  @cousins = @cousins[..place] + segments + @cousins[place..].filter(it => it.name != name)
  @remove_idle_boundaries()
}

pub spec fn with_segments(cousins: [Cousin], name: Str, segments: [Cousin]) -> [Cousin] {
  place = cousins.find_where(it => it.name == name) else cousins.size
  cousins[..place] + segments + cousins[place..].filter(it => it.name != name)
}
