// Turns a cousin's tables into segments, over each of which the same siblings match.
import ./chromosome { Chromosome, replacing_again, with_segments }
import ./cousin { Comparison, Cousin, Line }
import ./family { Pair, Sibling }
import ./positions { Range, Slack }
import ./segment_table { Table }
import ./stretch { Matches }
import ./study { lengths }

part proofs/cousin_tables

// There's a place for each sibling, which is empty if they weren't compared with the cousin.
pub data CousinTables { name: Text, line: Line, tables: List<Table?> } where tables.size == 3

// Somewhere within the slack of a position, the table agrees on whether there's a segment.
pub spec fn agrees_nearby(compared: Table, is_in: Bool, index: Int, at: Int, slack: Slack) -> Bool {
  any near in at - slack..=at + slack { compared.lists(index, near) == is_in }
}

// What's said of a sibling at a position is what their table says there, or within the slack of it.
pub spec fn is_said_nearby(
  said: Comparison,
  given: Table?,
  index: Int,
  position: Int,
  slack: Slack,
) -> Bool {
  compared = given else return said == :not_compared
  said != :not_compared and agrees_nearby(compared, said == :matches, index, position, slack)
}

// A piece is borne out at a position if every table, with no end moved, says just what it does.
pub spec fn CousinTables.bear_out(self, piece: Cousin, index: Int, position: Int) -> Bool {
  every sibling: Sibling {
    is_said_nearby(piece.comparison(sibling), @tables[Int(sibling)], index, position, 0)
  }
}

pub spec fn CousinTables.megabases_borne_out(self, piece: Cousin, index: Int) -> Int {
  range_list(piece.from, piece.to).count(at => @bear_out(piece, index, at))
}

// The piece is hers, enough of it is borne out, and the rest is near to what the tables say.
pub spec fn CousinTables.justify(self, piece: Cousin, index: Int, slack: Slack) -> Bool {
  piece.name == @name
    and piece.line == @line
    and @megabases_borne_out(piece, index) > slack
    and piece.to <= lengths[index]
    and every position in piece.from..piece.to {
      every sibling: Sibling {
        is_said_nearby(piece.comparison(sibling), @tables[Int(sibling)], index, position, slack)
      }
    }
}

pub spec fn CousinTables.list_anything(self, index: Int, position: Int) -> Bool {
  any given in @tables { given is some(compared) and compared.lists(index, position) }
}

// `index` says which of the study's chromosomes this is.
pub fn CousinTables.applied(self, chromosome: Chromosome, index: Int, slack: Slack) -> Chromosome {
  require lengths.get(index) == chromosome.length()
  claim result.has_paint_of(chromosome) and result.has_matches_of(chromosome) and result.is_tidy()
  claim result.cousins.filter(it => it.name != @name)
    == chromosome.cousins.filter(it => it.name != @name)

  // No segment of hers is made up or left over, and with no slack, nothing that's listed is lost.
  claim every piece in result.cousins {
    if piece.name == @name { @justify(piece, index, slack) }
  }

  claim every position in 0..chromosome.length() {
    if slack == 0 and @list_anything(index, position) {
      any piece in result.cousins { piece.name == @name and piece.from <= position < piece.to }
    }
  }

  var changed = chromosome
  changed.replace_segments(@name, @kept_pieces(index, chromosome.matches_by_megabase(), slack))
  changed
}

// A piece is kept, whole, if it's borne out for more megabases than the slack.
fn CousinTables.kept_pieces(self, index: Int, matches: [Matches], slack: Slack) -> List<Cousin> {
  require lengths.get(index) == matches.size
  claim every piece in result { @justify(piece, index, slack) }
  claim every position in 0..matches.size {
    if slack == 0 and @list_anything(index, position) {
      any piece in result { piece.from <= position < piece.to }
    }
  }

  pieces = @cut_into_pieces(@said_once_moved(index, matches, slack))
  as_given = @said_as_given(index, matches.size)
  proof @lengths_are_right(pieces, as_given, index, slack)
  pieces.filter(piece => length_borne_out(piece, as_given) > slack)
}

// How the three siblings compare with the cousin at each megabase.
type Said = List<[Comparison; 3]>

// Moving an end can lengthen a piece, so it's measured by what the tables said before any moved.
fn length_borne_out(piece: Cousin, as_given: Said) -> Int {
  as_given[piece.from..piece.to].count(it => it == piece.comparisons)
}

// A piece runs for as long as the same siblings match, and there's none where nobody does.
fn CousinTables.cut_into_pieces(self, said: Said) -> List<Cousin> {
  claim every piece in result {
    piece.name == @name
      and piece.line == @line
      and piece.to <= said.size
      and every position in piece.from..piece.to { said[position] == piece.comparisons }
  }

  claim every position, comparisons in said {
    if comparisons.has(:matches) {
      any piece in result { piece.from <= position < piece.to }
    }
  }

  runs(said).filter(run => said[run.from].has(:matches)).map(run => {
    Cousin { name: @name, line: @line, from: run.from, to: run.to, comparisons: said[run.from] }
  })
}

// At each position, it's what the tables say somewhere within the slack.
spec fn CousinTables.say_nearby(self, said: Said, index: Int, slack: Slack) -> Bool {
  every position, comparisons in said {
    every i in 0..3 {
      is_said_nearby(comparisons[i], @tables[i], index, position, slack)
    }
  }
}

fn CousinTables.said_as_given(self, index: Int, length: Size) -> Said {
  claim result.size == length and @say_nearby(result, index, 0)

  said_by(@tables.map(given => given.map(it => it.coverage(index, length))), length)
}

fn CousinTables.said_once_moved(self, index: Int, matches: [Matches], slack: Slack) -> Said {
  require lengths.get(index) == matches.size
  claim result.size == matches.size and @say_nearby(result, index, slack)

  changes = runs(matches).map(run => run.from).filter(place => place > 0)
  coverages = @tables.map(given => given.map(it => moved_coverage(it, index, changes, slack)))
  said_by(coverages, matches.size)
}

// There's a coverage for each sibling, which is none if they weren't compared with the cousin.
fn said_by(coverages: [List<Bool>?], length: Size) -> Said {
  List.filled_by(length, at => {
    [
      comparison_at(coverages[0], at),
      comparison_at(coverages[1], at),
      comparison_at(coverages[2], at),
    ]
  })
}

fn comparison_at(coverage: List<Bool>?, position: Int) -> Comparison {
  is_listed = coverage else return :not_compared
  if is_listed[position] { :matches } else { :differs }
}

// Whether each megabase is in one of a table's segments, once their ends have moved.
fn moved_coverage(compared: Table, index: Int, changes: [Int], slack: Slack) -> List<Bool> {
  require 0 <= index < lengths.size
  claim result.size == lengths[index]
  claim every position, is_covered in result {
    agrees_nearby(compared, is_covered, index, position, slack)
  }

  is_listed = compared.coverage(index, lengths[index])
  listed = runs(is_listed).filter(run => is_listed[run.from])
  segments = listed.map(run => {
    (moved(run.from, :start, changes, slack), moved(run.to, :end, changes, slack))
  })

  covered = List.filled_by(is_listed.size, at => segments.any(((from, to)) => from <= at < to))
  prove every position, is_covered in covered {
    agrees_nearby(compared, is_covered, index, position, slack)
  } by {
    moving_stays_nearby(compared, index, is_listed, listed, segments, slack, position, is_covered)
  }

  covered
}

type End = start | end

// The nearest change within the slack. Of two as near, it's the one that shortens the segment.
fn moved(position: Int, end: End, changes: [Int], slack: Slack) -> Int {
  claim (result - position).abs() <= slack

  near = changes.filter(place => (place - position).abs() <= slack)
  outward = if end == :start { -1 } else { 1 }
  near.min_by(place => ((place - position).abs(), place * outward)) else position
}

// The longest ranges over which the value stays the same, in order.
fn runs<T: Equal>(values: [T]) -> List<Range> {
  claim every run in result { is_run(values, run) }
  claim every position in 0..values.size {
    any run in result { run.from <= position < run.to }
  }

  var found = List<Range>(), from = 0
  for to in 1..=values.size {
    if to == values.size or values[to] != values[from] {
      found.push(Range { from, to })
      from = to
    }
  }

  found
}

spec fn is_run<T: Equal>(values: [T], run: Range) -> Bool {
  run.to <= values.size
    and (run.from == 0 or values[run.from - 1] != values[run.from])
    and (run.to == values.size or values[run.to] != values[run.from])
    and every position in run.from..run.to { values[position] == values[run.from] }
}
