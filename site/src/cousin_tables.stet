// Turns a cousin's tables into segments, over each of which the same siblings match.
import ./chromosome { Chromosome, replacing_again, with_segments }
import ./cousin { Comparison, Cousin, Line }
import ./family { Pair, Sibling }
import ./positions { Range, Slack }
import ./segment_table { Table }
import ./stretch { Matches }
import ./study { lengths }

part proofs/cousin_tables

// There's a place for each sibling, which is empty if they weren't compared with the cousin.
pub data CousinTables { name: Text, line: Line, tables: List<Table?> } where tables.size == 3

// What's said of a sibling at a position is what their table says there, or within the slack of it.
pub spec fn is_borne_out(
  said: Comparison,
  given: Table?,
  index: Int,
  position: Int,
  slack: Slack,
) -> Bool {
  compared = given else return said == :not_compared
  said != :not_compared and any near in position - slack..=position + slack {
    compared.lists(index, near) == (said == :matches)
  }
}

// Every table, with no end moved, says just what the piece does at this position.
pub spec fn CousinTables.agree_with(self, piece: Cousin, index: Int, position: Int) -> Bool {
  every sibling: Sibling {
    is_borne_out(piece.comparison(sibling), @tables[Int(sibling)], index, position, 0)
  }
}

pub spec fn CousinTables.bear_out(self, piece: Cousin, index: Int, slack: Slack) -> Bool {
  piece.name == @name
    and piece.line == @line
    and range_list(piece.from, piece.to).count(at => @agree_with(piece, index, at)) > slack
    and piece.to <= lengths[index]
    and every position in piece.from..piece.to {
      every sibling: Sibling {
        is_borne_out(piece.comparison(sibling), @tables[Int(sibling)], index, position, slack)
      }
    }
}

pub spec fn CousinTables.list_anything(self, index: Int, position: Int) -> Bool {
  any given in @tables { given is some(compared) and compared.lists(index, position) }
}

// `index` says which of the study's chromosomes this is.
pub fn CousinTables.applied(self, chromosome: Chromosome, index: Int, slack: Slack) -> Chromosome {
  require lengths.get(index) == chromosome.length()
  claim result.has_paint_of(chromosome) and result.has_matches_of(chromosome) and result.is_tidy()
  claim result.cousins.filter(it => it.name != @name)
    == chromosome.cousins.filter(it => it.name != @name)

  // No segment of hers is made up or left over, and with no slack, nothing that's listed is lost.
  claim every piece in result.cousins {
    if piece.name == @name { @bear_out(piece, index, slack) }
  }

  claim every position in 0..chromosome.length() {
    if slack == 0 and @list_anything(index, position) {
      any piece in result.cousins { piece.name == @name and piece.from <= position < piece.to }
    }
  }

  var changed = chromosome
  changed.replace_segments(@name, @pieces(index, chromosome.matches_by_megabase(), slack))
  changed
}

fn CousinTables.pieces(self, index: Int, matches: [Matches], slack: Slack) -> List<Cousin> {
  require lengths.get(index) == matches.size
  claim every piece in result { @bear_out(piece, index, slack) }
  claim every position in 0..matches.size {
    if slack == 0 and @list_anything(index, position) {
      any piece in result { piece.from <= position < piece.to }
    }
  }

  changes = runs(matches).map(run => run.from).filter(place => place > 0)
  said = @comparisons(index, matches.size, changes, slack)
  cut = runs(said).filter(run => said[run.from].has(:matches)).map(run => {
    Cousin { name: @name, line: @line, from: run.from, to: run.to, comparisons: said[run.from] }
  })

  prove every position in 0..matches.size {
    if said[position].has(:matches) {
      any piece in cut { piece.from <= position < piece.to }
    }
  }

  // Moving an end can lengthen a piece, so it's measured by what the tables said before any moved.
  unmoved = @comparisons(index, matches.size, [], 0)
  prove every piece in cut {
    unmoved[piece.from..piece.to].count(it => it == piece.comparisons)
      == range_list(piece.from, piece.to).count(at => @agree_with(piece, index, at))
  } by {
    @unmoved_ends_agree(unmoved, piece, index, piece.to)
  }

  // With no slack, no end moves, so no piece is dropped.
  prove every piece in cut {
    if slack == 0 {
      unmoved[piece.from..piece.to].count(it => it == piece.comparisons) > 0
    }
  }

  cut.filter(piece => unmoved[piece.from..piece.to].count(it => it == piece.comparisons) > slack)
}

// How all three siblings compare with the cousin at each megabase.
fn CousinTables.comparisons(
  self,
  index: Int,
  length: Size,
  changes: [Int],
  slack: Slack,
) -> List<[Comparison; 3]> {
  require lengths.get(index) == length
  claim result.size == length
  claim every position, said in result {
    every i in 0..3 { is_borne_out(said[i], @tables[i], index, position, slack) }
  }

  columns = @tables.map(given => comparisons_from(given, index, length, changes, slack))
  List.filled_by(length, at => [columns[0][at], columns[1][at], columns[2][at]])
}

// How one sibling compares with the cousin at each megabase, once the segments' ends have moved.
fn comparisons_from(
  given: Table?,
  index: Int,
  length: Size,
  changes: [Int],
  slack: Slack,
) -> List<Comparison> {
  require lengths.get(index) == length
  claim result.size == length
  claim every position, said in result { is_borne_out(said, given, index, position, slack) }

  compared = given else return List.filled(length, Comparison.not_compared)
  is_listed = compared.coverage(index, length)
  listed = runs(is_listed).filter(run => is_listed[run.from])
  segments = listed.map(run => {
    (moved(run.from, :start, changes, slack), moved(run.to, :end, changes, slack))
  })

  comparisons = List.filled_by(length, position => {
    if segments.any(((from, to)) => from <= position < to) { Comparison.matches } else { :differs }
  })

  prove every position, said in comparisons {
    is_borne_out(said, given, index, position, slack)
  } by {
    moving_is_borne_out(compared, index, is_listed, listed, segments, slack, position, said)
  }

  comparisons
}

type End = start | end

// The nearest change within the slack. Of two as near, it's the one that shortens the segment.
fn moved(position: Int, end: End, changes: [Int], slack: Slack) -> Int {
  claim (result - position).abs() <= slack

  near = changes.filter(place => (place - position).abs() <= slack)
  outward = if end == :start { -1 } else { 1 }
  near.min_by(place => ((place - position).abs(), place * outward)) else position
}

// The longest ranges over which the value stays the same, in order.
fn runs<T: Equal>(values: [T]) -> List<Range> {
  claim every run in result { is_run(values, run) }
  claim every position in 0..values.size {
    any run in result { run.from <= position < run.to }
  }

  var found = List<Range>(), from = 0
  for to in 1..=values.size {
    if to == values.size or values[to] != values[from] {
      found.push(Range { from, to })
      from = to
    }
  }

  found
}

spec fn is_run<T: Equal>(values: [T], run: Range) -> Bool {
  run.to <= values.size
    and (run.from == 0 or values[run.from - 1] != values[run.from])
    and (run.to == values.size or values[run.to] != values[run.from])
    and every position in run.from..run.to { values[position] == values[run.from] }
}
