// Why moving a segment's ends can only change what's said within the slack of them, why a piece is
// measured rightly, and why the same tables give the same segments.
part of cousin_tables

// `segments` are the `listed` runs, once their ends have moved.
proof fn moving_stays_nearby(
  compared: Table,
  index: Int,
  is_listed: [Bool],
  listed: [Range],
  segments: [(Int, Int)],
  slack: Slack,
  position: Int,
  is_covered: Bool,
) {
  require lengths.get(index) == is_listed.size and 0 <= position < is_listed.size
  require every at, is_in in is_listed { is_in == compared.lists(index, at) }
  require segments.size == listed.size and every k, run in listed {
    is_run(is_listed, run)
      and is_listed[run.from]
      and (segments[k].0 - run.from).abs() <= slack
      and (segments[k].1 - run.to).abs() <= slack
  }

  require if is_listed[position] {
    any run in listed { run.from <= position < run.to }
  }

  require is_covered == any segment in segments { segment.0 <= position < segment.1 }
  claim agrees_nearby(compared, is_covered, index, position, slack)

  if segments.find_where(segment => segment.0 <= position < segment.1) is some(k) {
    // The segment has grown by no more than the slack.
    nearest = position.clamp(listed[k].from, listed[k].to - 1)
    prove is_listed[nearest] and compared.lists(index, nearest)
  } else if listed.find_where(run => run.from <= position < run.to) is some(k) {
    // It has shrunk by no more than that, and nothing is listed just outside it.
    outside = if position < segments[k].0 { listed[k].from - 1 } else { listed[k].to }
    prove not compared.lists(index, outside)
  }
}

// Each piece's length is that of its megabases which are borne out. With no slack, no end has
// moved, so no piece is dropped.
proof fn CousinTables.lengths_are_right(
  self,
  pieces: [Cousin],
  as_given: Said,
  index: Int,
  slack: Slack,
) {
  require @say_nearby(as_given, index, 0)
  require every piece in pieces {
    piece.to <= as_given.size and if slack == 0 { @bear_out(piece, index, piece.from) }
  }

  claim every piece in pieces {
    length = length_borne_out(piece, as_given)
    length == @megabases_borne_out(piece, index) and if slack == 0 { length > 0 }
  }

  prove every piece in pieces {
    length_borne_out(piece, as_given) == @megabases_borne_out(piece, index)
  } by {
    @counts_agree_up_to(piece.to, piece, as_given, index)
  }
}

// What was given is a piece's comparisons just where the tables bear it out.
proof fn CousinTables.counts_agree_up_to(self, to: Int, piece: Cousin, as_given: Said, index: Int) {
  require piece.from <= to <= as_given.size and @say_nearby(as_given, index, 0)
  claim as_given[piece.from..to].count(it => it == piece.comparisons)
    == range_list(piece.from, to).count(at => @bear_out(piece, index, at))

  if to > piece.from { @counts_agree_up_to(to - 1, piece, as_given, index) }
}

pub proof fn same_segments_again(
  tables: CousinTables,
  start: Chromosome,
  once: Chromosome,
  twice: Chromosome,
  index: Int,
  slack: Slack,
) {
  require lengths.get(index) == start.length()
  require once == tables.applied(start, index, slack)
    and twice == tables.applied(once, index, slack)
  claim twice.cousins == once.cousins

  (before, after) = (start.matches_by_megabase(), once.matches_by_megabase())
  prove every position, matches in before { after[position] == matches }
  pieces = tables.kept_pieces(index, before, slack)
  replacing_again(start.cousins, tables.name, pieces)
}

pub spec fn CousinTables.is_reordering_of(self, other: CousinTables) -> Bool {
  @name == other.name and @line == other.line and every i in 0..3 {
    match (@tables[i], other.tables[i]) {
      (some(these), some(those)) => these.has_rows_of(those)
      (none, none) => true
      else => false
    }
  }
}

pub proof fn CousinTables.ignores_order(
  self,
  other: CousinTables,
  chromosome: Chromosome,
  index: Int,
  slack: Slack,
) {
  require @is_reordering_of(other) and lengths.get(index) == chromosome.length()
  claim if @applied(chromosome, index, slack) returns first {
    if other.applied(chromosome, index, slack) returns second { second == first }
  }

  matches = chromosome.matches_by_megabase()
  prove every i in 0..3 {
    if @tables[i] is some(these) and other.tables[i] is some(those) {
      these.coverage(index, matches.size) == those.coverage(index, matches.size)
    }
  }

  prove @kept_pieces(index, matches, slack) == other.kept_pieces(index, matches, slack)
}
