// Why moving a segment's ends can only change what's said within the slack of them, and why
// the same tables give the same segments.
part of cousin_tables

// `segments` are the `listed` runs, once their ends have moved.
proof fn moving_is_borne_out(
  compared: Table,
  index: Int,
  is_listed: [Bool],
  listed: [Range],
  segments: [(Int, Int)],
  slack: Slack,
  position: Int,
  said: Comparison,
) {
  require lengths.get(index) == is_listed.size and 0 <= position < is_listed.size
  require every at, is_in in is_listed { is_in == compared.lists(index, at) }
  require segments.size == listed.size and every k, run in listed {
    is_run(is_listed, run)
      and is_listed[run.from]
      and (segments[k].0 - run.from).abs() <= slack
      and (segments[k].1 - run.to).abs() <= slack
  }

  require if is_listed[position] {
    any run in listed { run.from <= position < run.to }
  }

  require said != :not_compared
    and (said == :matches) == any segment in segments { segment.0 <= position < segment.1 }
  claim is_borne_out(said, compared, index, position, slack)

  if segments.find_where(segment => segment.0 <= position < segment.1) is some(k) {
    // The segment has grown by no more than the slack.
    nearest = position.clamp(listed[k].from, listed[k].to - 1)
    prove is_listed[nearest] and compared.lists(index, nearest)
  } else if listed.find_where(run => run.from <= position < run.to) is some(k) {
    // It has shrunk by no more than that, and nothing is listed just outside it.
    outside = if position < segments[k].0 { listed[k].from - 1 } else { listed[k].to }
    prove not compared.lists(index, outside)
  }
}

// With no end moved, the comparisons are a piece's just where the tables agree with it.
proof fn CousinTables.unmoved_ends_agree(
  self,
  unmoved: [[Comparison; 3]],
  piece: Cousin,
  index: Int,
  to: Int,
) {
  require piece.from <= to <= unmoved.size
  require every position, said in unmoved {
    every i in 0..3 { is_borne_out(said[i], @tables[i], index, position, 0) }
  }

  claim unmoved[piece.from..to].count(it => it == piece.comparisons)
    == range_list(piece.from, to).count(at => @agree_with(piece, index, at))

  if to > piece.from { @unmoved_ends_agree(unmoved, piece, index, to - 1) }
}

pub proof fn same_segments_again(
  tables: CousinTables,
  start: Chromosome,
  once: Chromosome,
  twice: Chromosome,
  index: Int,
  slack: Slack,
) {
  require lengths.get(index) == start.length()
  require once == tables.applied(start, index, slack)
    and twice == tables.applied(once, index, slack)
  claim twice.cousins == once.cousins

  (before, after) = (start.matches_by_megabase(), once.matches_by_megabase())
  prove every position, matches in before { after[position] == matches }
  pieces = tables.pieces(index, before, slack)
  replacing_again(start.cousins, tables.name, pieces)
}

pub spec fn CousinTables.is_reordering_of(self, other: CousinTables) -> Bool {
  @name == other.name and @line == other.line and every i in 0..3 {
    match (@tables[i], other.tables[i]) {
      (some(these), some(those)) => these.has_rows_of(those)
      (none, none) => true
      else => false
    }
  }
}

pub proof fn CousinTables.ignores_order(
  self,
  other: CousinTables,
  chromosome: Chromosome,
  index: Int,
  slack: Slack,
) {
  require @is_reordering_of(other) and lengths.get(index) == chromosome.length()
  claim if @applied(chromosome, index, slack) returns first {
    if other.applied(chromosome, index, slack) returns second { second == first }
  }

  matches = chromosome.matches_by_megabase()
  prove every i in 0..3 {
    if @tables[i] is some(these) and other.tables[i] is some(those) {
      these.coverage(index, matches.size) == those.coverage(index, matches.size)
    }
  }

  prove @pieces(index, matches, slack) == other.pieces(index, matches, slack)
}
