// Why the order of the siblings' rows doesn't matter.
part of sibling_tables

pub spec fn SiblingTables.is_reordering_of(self, other: SiblingTables) -> Bool {
  every i in 0..3 {
    @half[i].has_rows_of(other.half[i]) and @full[i].has_rows_of(other.full[i])
  }
}

pub proof fn SiblingTables.ignores_order(
  self,
  other: SiblingTables,
  chromosome: Chromosome,
  index: Int,
  slack: Slack,
) {
  require @is_reordering_of(other) and lengths.get(index) == chromosome.length()
  claim if @applied(chromosome, index, slack) returns first {
    if other.applied(chromosome, index, slack) returns second { second == first }
  }

  length = chromosome.length()
  prove every i in 0..3 {
    @half[i].coverage(index, length) == other.half[i].coverage(index, length)
      and @full[i].coverage(index, length) == other.full[i].coverage(index, length)
  }

  prove @reported(index, length) == other.reported(index, length)
}
