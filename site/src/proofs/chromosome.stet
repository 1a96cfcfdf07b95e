// Why each position is in just one stretch, and what the edits then leave as it was.
part of chromosome

pub proof fn stretches_are_in_order(chromosome: Chromosome, earlier: Int, later: Int) {
  require 0 <= earlier < later < chromosome.stretches.size
  claim chromosome.stretches[earlier].to <= chromosome.stretches[later].from

  if earlier + 1 < later { stretches_are_in_order(chromosome, earlier, later - 1) }
}

// Stretches never overlap or leave a gap.
pub proof fn each_position_has_one_stretch(chromosome: Chromosome) {
  claim every position: Int {
    (chromosome.stretch_at(position) is not none) == (0 <= position < chromosome.length())
  }

  claim every stretch in chromosome.stretches {
    every position in stretch.from..stretch.to { chromosome.stretch_at(position) == stretch }
  }

  prove every later in 0..chromosome.stretches.size {
    every earlier in 0..later {
      chromosome.stretches[earlier].to <= chromosome.stretches[later].from
    }
  }
}

// The stretch at `index` in `whole` is two in `parts`, which both have its matches and paint.
pub spec fn is_split(whole: Chromosome, index: Int, parts: Chromosome) -> Bool {
  0 <= index < whole.stretches.size
    and parts.stretches.size == whole.stretches.size + 1
    and parts.length() == whole.length()
    and parts.cousins == whole.cousins
    and every i, part in parts.stretches {
      source = whole.stretches[if i <= index { i } else { i - 1 }]
      part.is_within(source.from, source.to)
        and part.paint == source.paint
        and part.matches == source.matches
    }
}

proof fn splitting_changes_no_position(whole: Chromosome, index: Int, parts: Chromosome) {
  require is_split(whole, index, parts)
  claim parts.has_paint_of(whole) and parts.has_matches_of(whole)

  each_position_has_one_stretch(whole)
  each_position_has_one_stretch(parts)
}

// The two have their boundaries in the same places.
spec fn are_cut_alike(one: Chromosome, other: Chromosome) -> Bool {
  one.stretches.size == other.stretches.size and every i, stretch in one.stretches {
    stretch.from == other.stretches[i].from and stretch.to == other.stretches[i].to
  }
}

proof fn entering_sets_each_position(
  before: Chromosome,
  after: Chromosome,
  pair: Pair,
  level: Match?,
  from: Int,
  to: Int,
) {
  require are_cut_alike(after, before)
  require every i, stretch in before.stretches {
    not stretch.is_cut_by(from) and not stretch.is_cut_by(to) and every other: Pair {
      is_entered = other == pair and stretch.is_within(from, to)
      after.stretches[i].match_for(other)
        == if is_entered { level } else { stretch.match_for(other) }
    }
  }

  claim every position in 0..before.length() {
    every other: Pair {
      is_entered = other == pair and from <= position < to
      after.match_at(position, other)
        == if is_entered { level } else { before.match_at(position, other) }
    }
  }

  each_position_has_one_stretch(before)
  each_position_has_one_stretch(after)
}
