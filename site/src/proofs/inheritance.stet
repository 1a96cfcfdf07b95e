// Why holding a matching sibling's copy is the same as giving a cousin one grandparent.
part of inheritance

proof fn inherited_can_meet(chromosome: Chromosome, truth: [Assignment], i: Int) {
  require is_inheritance(chromosome, truth) and 0 < i < truth.size
  claim can_meet(chromosome, i, truth[i - 1], truth[i])
}

proof fn inherited_fits_behind(chromosome: Chromosome, truth: [Assignment], i: Int) {
  require is_inheritance(chromosome, truth) and 0 <= i < truth.size
  claim fits_behind(chromosome, i, truth[i])

  if i > 0 {
    inherited_can_meet(chromosome, truth, i)
    inherited_fits_behind(chromosome, truth, i - 1)
  }
}

proof fn inherited_fits_ahead(chromosome: Chromosome, truth: [Assignment], i: Int) {
  require is_inheritance(chromosome, truth) and 0 <= i < truth.size
  decreases truth.size - i
  claim fits_ahead(chromosome, i, truth[i])

  if i + 1 < truth.size {
    inherited_can_meet(chromosome, truth, i + 1)
    inherited_fits_ahead(chromosome, truth, i + 1)
  }
}

// Every stretch fits its pick, and no held copy switches.
spec fn all_fit(chromosome: Chromosome, picks: [Assignment]) -> Bool {
  picks.size == chromosome.stretches.size
    and (every i, stretch in chromosome.stretches {
      fits_alone(stretch, chromosome.cousins, picks[i])
    })
    and every i in 1..picks.size { can_meet(chromosome, i, picks[i - 1], picks[i]) }
}

proof fn explanation_is_inheritance(chromosome: Chromosome, picks: [Assignment]) {
  require explains(chromosome, picks) and every i in 0..picks.size { is_possible(chromosome, i) }
  claim is_inheritance(chromosome, picks)

  prove every cousin in chromosome.cousins {
    any source: Grandparent { comes_through(cousin, source, chromosome, picks) }
  } by {
    has_one_source(chromosome, picks, cousin)
  }

  prove every left in chromosome.cousins {
    every right in chromosome.cousins {
      if goes_on(left, right) { have_one_source(left, right, chromosome, picks) }
    }
  } by {
    prove every one: Grandparent {
      every other: Grandparent {
        if comes_through(left, one, chromosome, picks)
            and comes_through(right, other, chromosome, picks) {
          have_one_source(left, right, chromosome, picks)
        }
      }
    } by {
      source_goes_on(chromosome, picks, left, right, one, other)
    }
  }
}

proof fn source_goes_on(
  chromosome: Chromosome,
  picks: [Assignment],
  left: Cousin,
  right: Cousin,
  one: Grandparent,
  other: Grandparent,
) {
  require all_fit(chromosome, picks) and goes_on(left, right)
  require chromosome.cousins.has(left) and chromosome.cousins.has(right)
  require comes_through(left, one, chromosome, picks)
  require comes_through(right, other, chromosome, picks)
  claim comes_through(right, one, chromosome, picks)

  // A segment that starts past the end covers no stretch, and so comes through either.
  if right.from < chromosome.length() {
    i = chromosome.index_at(right.from)
    prove chromosome.stretches[i].from == right.from and i > 0
    prove chromosome.stretches[i - 1].is_within(left.from, left.to)
    prove chromosome.stretches[i].is_within(right.from, right.to)
    prove is_possible_alone(chromosome.stretches[i - 1], chromosome.cousins)
    prove is_possible_alone(chromosome.stretches[i], chromosome.cousins)
    prove every sibling: Sibling {
      if left.comparison(sibling) == :matches and right.comparison(sibling) == :matches {
        is_held(chromosome, i, sibling.strand(one.side))
      }
    }

    prove one == other
  } else {
    prove every i, stretch in chromosome.stretches { stretch.to <= chromosome.length() } by {
      if i + 1 < chromosome.stretches.size {
        stretches_are_in_order(chromosome, i, chromosome.stretches.size - 1)
      }
    }
  }
}

proof fn has_one_source(chromosome: Chromosome, picks: [Assignment], cousin: Cousin) {
  require all_fit(chromosome, picks) and chromosome.cousins.has(cousin)
  claim any source: Grandparent { comes_through(cousin, source, chromosome, picks) }

  match cousin.line {
    :grandparent(source) => prove comes_through(cousin, source, chromosome, picks)
    :side(side) => {
      matcher: Sibling = if cousin.comparison(:first) == :matches {
        :first
      } else if cousin.comparison(:second) == :matches {
        :second
      } else {
        :third
      }

      strand = matcher.strand(side)
      if chromosome.stretches.find_where(it => it.is_within(cousin.from, cousin.to))
          is some(first) {
        source = carried(picks[first], strand)
        prove every i, stretch in chromosome.stretches {
          if stretch.is_within(cousin.from, cousin.to) { carried(picks[i], strand) == source }
        } by {
          never_switches(chromosome, picks, cousin, strand, first, i)
        }

        prove comes_through(cousin, source, chromosome, picks)
      }
    }
  }
}

proof fn never_switches(
  chromosome: Chromosome,
  picks: [Assignment],
  cousin: Cousin,
  strand: Strand,
  first: Int,
  last: Int,
) {
  require all_fit(chromosome, picks) and chromosome.cousins.has(cousin)
  require cousin.line == :side(strand.side) and cousin.comparison(strand.sibling) == :matches
  require 0 <= first <= last < picks.size
  require cousin.from <= chromosome.stretches[first].from
    and chromosome.stretches[last].to <= cousin.to
  decreases last
  claim carried(picks[last], strand) == carried(picks[first], strand)

  if first < last {
    // Neither stretch clashes alone, and the segment runs across their boundary.
    prove is_held(chromosome, last, strand)
    never_switches(chromosome, picks, cousin, strand, first, last - 1)
  }
}
