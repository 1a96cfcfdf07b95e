// Why splitting a stretch doesn't change how a chromosome stands. Throughout, the stretch at `cut`
// in `whole` is those at `cut` and `cut + 1` in `parts`.
part of standing

pub proof fn splitting_keeps_standing(
  whole: Chromosome,
  cut: Int,
  parts: Chromosome,
  before: Standing,
  after: Standing,
) {
  require is_split(whole, cut, parts)
  require is_standing_of(before, whole) and is_standing_of(after, parts)
  claim after == before

  splitting_keeps_facts(whole, cut, parts)
  prove allows_the_same(whole, cut, parts) by {
    prove every i in 0..parts.stretches.size {
      every way: Assignment {
        is_allowed(parts, i, way) == is_allowed(whole, source(cut, i), way)
      }
    } by {
      same_behind(whole, cut, parts, i)
      same_ahead(whole, cut, parts, i)
    }
  }

  same_switches(whole, cut, parts, before.switches, after.switches)
  prove every position in 0..whole.length() {
    fit_at(parts, position) == fit_at(whole, position)
  } by {
    same_place(whole, cut, parts, position)
  }
}

// The stretch of `whole` that a stretch of `parts` came from.
spec fn source(cut: Int, i: Int) -> Int {
  if i <= cut { i } else { i - 1 }
}

// Each part fits what its source does, and the old boundaries hold what they did. The new one holds
// at least what those on either side of it do.
spec fn has_same_facts(whole: Chromosome, cut: Int, parts: Chromosome) -> Bool {
  0 <= cut < whole.stretches.size
    and parts.stretches.size == whole.stretches.size + 1
    and (every i, part in parts.stretches {
      stretch = whole.stretches[source(cut, i)]
      is_possible_alone(part, parts.cousins) == is_possible_alone(stretch, whole.cousins)
        and every way: Assignment {
          fits_alone(part, parts.cousins, way) == fits_alone(stretch, whole.cousins, way)
        }
    })
    and every i in 0..=parts.stretches.size {
      every strand: Strand {
        if i != cut + 1 {
          is_held(parts, i, strand) == is_held(whole, source(cut, i), strand)
        } else if is_held(whole, cut, strand) or is_held(whole, cut + 1, strand) {
          is_held(parts, i, strand)
        }
      }
    }
}

spec fn allows_the_same(whole: Chromosome, cut: Int, parts: Chromosome) -> Bool {
  every i in 0..parts.stretches.size {
    is_possible(parts, i) == is_possible(whole, source(cut, i)) and every way: Assignment {
      is_allowed(parts, i, way) == is_allowed(whole, source(cut, i), way)
    }
  }
}

proof fn splitting_keeps_facts(whole: Chromosome, cut: Int, parts: Chromosome) {
  require is_split(whole, cut, parts)
  claim has_same_facts(whole, cut, parts)

  prove every i, part in parts.stretches {
    every way: Assignment {
      fits_alone(part, parts.cousins, way)
        == fits_alone(whole.stretches[source(cut, i)], whole.cousins, way)
    }
  }

  prove every i, part in parts.stretches {
    is_possible_alone(part, parts.cousins)
      == is_possible_alone(whole.stretches[source(cut, i)], whole.cousins)
  }

  prove every i in 1..parts.stretches.size {
    i == cut + 1 or parts.stretches[i].from == whole.stretches[source(cut, i)].from
  }
}

proof fn same_behind(whole: Chromosome, cut: Int, parts: Chromosome, i: Int) {
  require has_same_facts(whole, cut, parts) and 0 <= i < parts.stretches.size
  decreases i
  claim every way: Assignment {
    fits_behind(parts, i, way) == fits_behind(whole, source(cut, i), way)
  }

  if i > 0 { same_behind(whole, cut, parts, i - 1) }
}

proof fn same_ahead(whole: Chromosome, cut: Int, parts: Chromosome, i: Int) {
  require has_same_facts(whole, cut, parts) and 0 <= i < parts.stretches.size
  decreases parts.stretches.size - i
  claim every way: Assignment {
    fits_ahead(parts, i, way) == fits_ahead(whole, source(cut, i), way)
  }

  if i + 1 < parts.stretches.size { same_ahead(whole, cut, parts, i + 1) }
}

proof fn same_place(whole: Chromosome, cut: Int, parts: Chromosome, position: Int) {
  require is_split(whole, cut, parts) and 0 <= position < whole.length()
  claim whole.index_at(position) == source(cut, parts.index_at(position))

  (one, other) = (whole.index_at(position), source(cut, parts.index_at(position)))
  if one != other {
    stretches_are_in_order(whole, min(one, other), max(one, other))
  }
}

// An explanation of either gives one of the other, with no more switches.
proof fn same_switches(whole: Chromosome, cut: Int, parts: Chromosome, before: Int, after: Int) {
  require has_same_facts(whole, cut, parts) and allows_the_same(whole, cut, parts)
  require are_fewest(before, whole) and are_fewest(after, parts)
  claim after == before

  prove every picks: List<Assignment> {
    if explains(parts, picks) { before <= switches_in(picks) }
  } by {
    joined = picks.without(cut + 1)
    explains_joined(whole, cut, parts, picks, joined)
    dropping_a_pick(picks, cut + 1, joined)
  }

  prove every picks: List<Assignment> {
    if explains(whole, picks) { after <= switches_in(picks) }
  } by {
    doubled = picks[..cut + 1] + picks[cut..]
    explains_doubled(whole, cut, parts, picks, doubled)
    dropping_a_pick(doubled, cut + 1, picks)
  }
}

spec fn is_without(longer: [Assignment], at: Int, shorter: [Assignment]) -> Bool {
  0 < at <= shorter.size and longer.size == shorter.size + 1 and every i, pick in shorter {
    pick == longer[if i < at { i } else { i + 1 }]
  }
}

proof fn explains_joined(
  whole: Chromosome,
  cut: Int,
  parts: Chromosome,
  picks: [Assignment],
  joined: [Assignment],
) {
  require has_same_facts(whole, cut, parts) and allows_the_same(whole, cut, parts)
  require explains(parts, picks) and is_without(picks, cut + 1, joined)
  claim explains(whole, joined)
}

proof fn explains_doubled(
  whole: Chromosome,
  cut: Int,
  parts: Chromosome,
  picks: [Assignment],
  doubled: [Assignment],
) {
  require has_same_facts(whole, cut, parts) and allows_the_same(whole, cut, parts)
  require explains(whole, picks) and is_without(doubled, cut + 1, picks)
  require doubled[cut + 1] == doubled[cut]
  claim explains(parts, doubled)
}

proof fn dropping_a_pick(longer: [Assignment], at: Int, shorter: [Assignment]) {
  require is_without(longer, at, shorter)
  decreases shorter.size
  claim switches_in(shorter) <= switches_in(longer)
  claim if longer[at] == longer[at - 1] { switches_in(shorter) == switches_in(longer) }

  if at + 1 < shorter.size {
    dropping_a_pick(longer[..shorter.size], at, shorter[..shorter.size - 1])
  }
}
