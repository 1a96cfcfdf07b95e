// Why splitting a stretch never changes whether a swap is offered, which it is, or its figures.
part of swap

pub proof fn splitting_keeps_the_offer(whole: Chromosome, cut: Int, parts: Chromosome) {
  require is_split(whole, cut, parts)
  claim if best_swap(whole) returns before {
    if best_swap(parts) returns after { after == before }
  }

  prove parts.has_paint() == whole.has_paint()

  if standing_of(whole) returns before {
    if standing_of(parts) returns after {
      splitting_keeps_standing(whole, cut, parts, before, after)
    }
  }

  if outcomes_of(whole) returns before {
    if outcomes_of(parts) returns after {
      prove every i, swap in swaps { after[i] == before[i] } by {
        swapping_keeps_a_split(swap, whole, cut, parts)
        splitting_keeps_standing(
          swap.applied(whole),
          cut,
          swap.applied(parts),
          before[i].1,
          after[i].1,
        )
      }

      prove after == before
    }
  }
}

proof fn swapping_keeps_a_split(swap: Swap, whole: Chromosome, cut: Int, parts: Chromosome) {
  require is_split(whole, cut, parts)
  claim is_split(swap.applied(whole), cut, swap.applied(parts))
}
