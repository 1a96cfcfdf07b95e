// Why each position is in just one stretch, and what the edits then leave as it was.
part of chromosome

pub proof fn stretches_are_in_order(chromosome: Chromosome, earlier: Int, later: Int) {
  require 0 <= earlier < later < chromosome.stretches.size
  claim chromosome.stretches[earlier].to <= chromosome.stretches[later].from

  if earlier + 1 < later { stretches_are_in_order(chromosome, earlier, later - 1) }
}

// Stretches never overlap or leave a gap.
pub proof fn each_position_has_one_stretch(chromosome: Chromosome) {
  claim every position: Int {
    (chromosome.stretch_at(position) is not none) == (0 <= position < chromosome.length())
  }

  claim every stretch in chromosome.stretches {
    every position in stretch.from..stretch.to { chromosome.stretch_at(position) == stretch }
  }

  prove every later in 0..chromosome.stretches.size {
    every earlier in 0..later {
      chromosome.stretches[earlier].to <= chromosome.stretches[later].from
    }
  }
}

// The stretch at `index` in `whole` is two in `parts`, which both have its matches and paint.
pub spec fn is_split(whole: Chromosome, index: Int, parts: Chromosome) -> Bool {
  0 <= index < whole.stretches.size
    and parts.stretches.size == whole.stretches.size + 1
    and parts.length() == whole.length()
    and parts.cousins == whole.cousins
    and every i, part in parts.stretches {
      source = whole.stretches[if i <= index { i } else { i - 1 }]
      part.is_within(source.from, source.to)
        and part.paint == source.paint
        and part.matches == source.matches
    }
}

proof fn splitting_changes_no_position(whole: Chromosome, index: Int, parts: Chromosome) {
  require is_split(whole, index, parts)
  claim parts.has_paint_of(whole) and parts.has_matches_of(whole)

  each_position_has_one_stretch(whole)
  each_position_has_one_stretch(parts)
}

// The two have their boundaries in the same places.
spec fn are_cut_alike(one: Chromosome, other: Chromosome) -> Bool {
  one.stretches.size == other.stretches.size and every i, stretch in one.stretches {
    stretch.from == other.stretches[i].from and stretch.to == other.stretches[i].to
  }
}

proof fn entering_sets_each_position(
  before: Chromosome,
  after: Chromosome,
  pair: Pair,
  level: Match?,
  from: Int,
  to: Int,
) {
  require are_cut_alike(after, before)
  require every i, stretch in before.stretches {
    not stretch.is_cut_by(from) and not stretch.is_cut_by(to) and every other: Pair {
      is_entered = other == pair and stretch.is_within(from, to)
      after.stretches[i].match_for(other)
        == if is_entered { level } else { stretch.match_for(other) }
    }
  }

  claim every position in 0..before.length() {
    every other: Pair {
      is_entered = other == pair and from <= position < to
      after.match_at(position, other)
        == if is_entered { level } else { before.match_at(position, other) }
    }
  }

  each_position_has_one_stretch(before)
  each_position_has_one_stretch(after)
}

// With no idle boundary, there's just one way to cut a chromosome into stretches.
pub proof fn tidy_ones_are_equal(one: Chromosome, other: Chromosome) {
  require are_tidy_twins(one, other)
  claim one == other

  shared = min(one.stretches.size, other.stretches.size)
  prove every i in 0..shared { one.stretches[i] == other.stretches[i] } by {
    same_stretch(one, other, i)
  }

  if shared < one.stretches.size {
    stretches_are_in_order(one, shared - 1, one.stretches.size - 1)
  }

  if shared < other.stretches.size {
    stretches_are_in_order(other, shared - 1, other.stretches.size - 1)
  }
}

pub spec fn are_tidy_twins(one: Chromosome, other: Chromosome) -> Bool {
  one.is_tidy()
    and other.is_tidy()
    and one.has_paint_of(other)
    and one.has_matches_of(other)
    and one.cousins == other.cousins
}

proof fn same_stretch(one: Chromosome, other: Chromosome, i: Int) {
  require are_tidy_twins(one, other) and 0 <= i < min(one.stretches.size, other.stretches.size)
  decreases i
  claim one.stretches[i] == other.stretches[i]

  if i > 0 { same_stretch(one, other, i - 1) }
  same_at(one, other, i, i, one.stretches[i].from)
  ends_no_sooner(one, other, i)
  ends_no_sooner(other, one, i)
}

proof fn ends_no_sooner(one: Chromosome, other: Chromosome, i: Int) {
  require are_tidy_twins(one, other) and 0 <= i < min(one.stretches.size, other.stretches.size)
  require one.stretches[i].from == other.stretches[i].from
  claim one.stretches[i].to >= other.stretches[i].to

  end = one.stretches[i].to
  if end < other.stretches[i].to {
    if i + 1 < other.stretches.size { stretches_are_in_order(other, i, other.stretches.size - 1) }
    same_at(one, other, i, i, end - 1)
    same_at(one, other, i + 1, i, end)

    // The other has no boundary here, so this one marks nothing, and `one` wouldn't be tidy.
    prove one.is_idle(i + 1) and one.is_loose(i + 1)
  }
}

proof fn same_at(one: Chromosome, other: Chromosome, i: Int, k: Int, position: Int) {
  require one.has_paint_of(other) and one.has_matches_of(other)
  require 0 <= i < one.stretches.size and one.stretches[i].has(position)
  require 0 <= k < other.stretches.size and other.stretches[k].has(position)
  claim one.stretches[i].paint == other.stretches[k].paint
  claim one.stretches[i].matches == other.stretches[k].matches

  each_position_has_one_stretch(one)
  each_position_has_one_stretch(other)
  prove every pair in Pair.all {
    one.match_at(position, pair) == other.match_at(position, pair)
  }
}

pub proof fn replacing_again(cousins: [Cousin], name: Str, segments: [Cousin]) {
  require every segment in segments { segment.name == name }
  claim with_segments(with_segments(cousins, name, segments), name, segments)
    == with_segments(cousins, name, segments)

  once = with_segments(cousins, name, segments)
  place = cousins.find_where(it => it.name == name) else cousins.size
  rest = cousins[place..].filter(it => it.name != name)
  if not segments.is_empty() {
    prove once[place] == segments[0]
    prove once[..place] == cousins[..place] and once[place..] == segments + rest
  }
}

proof fn replacing_keeps_others(cousins: [Cousin], name: Str, segments: [Cousin]) {
  require every segment in segments { segment.name == name }
  claim with_segments(cousins, name, segments).filter(it => it.name != name)
    == cousins.filter(it => it.name != name)
}
