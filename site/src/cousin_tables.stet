// Turns a cousin's tables into segments, over each of which the same siblings match.
import ./chromosome { Chromosome }
import ./cousin { Comparison, Cousin, Line }
import ./positions { Range, Slack }
import ./segment_table { Table }
import ./stretch { Matches }

// There's a place for each sibling, which is empty if they weren't compared with the cousin.
pub data CousinTables { name: Text, line: Line, tables: List<Table?> } where tables.size == 3

// `index` says which of the study's chromosomes this is.
pub fn CousinTables.applied(self, chromosome: Chromosome, index: Int, slack: Slack) -> Chromosome {
  claim result.has_paint_of(chromosome) and result.has_matches_of(chromosome) and result.is_tidy()
  claim result.cousins.filter(it => it.name != @name)
    == chromosome.cousins.filter(it => it.name != @name)

  var changed = chromosome
  changed.replace_segments(@name, @pieces(index, chromosome.matches_by_megabase(), slack))
  changed
}

fn CousinTables.pieces(self, index: Int, matches: [Matches], slack: Slack) -> List<Cousin> {
  changes = runs(matches).map(run => run.from).filter(place => place > 0)
  columns = @tables.map(given => comparisons_from(given, index, matches.size, changes, slack))
  said = List.filled_by(matches.size, at => [columns[0][at], columns[1][at], columns[2][at]])
  runs(said).filter(run => run.to - run.from > slack and said[run.from].has(:matches)).map(run => {
    Cousin { name: @name, line: @line, from: run.from, to: run.to, comparisons: said[run.from] }
  })
}

// How one sibling compares with the cousin at each megabase, once the segments' ends have moved.
fn comparisons_from(
  given: Table?,
  index: Int,
  length: Size,
  changes: [Int],
  slack: Slack,
) -> List<Comparison> {
  is_listed =
    (given else return List.filled(length, Comparison.not_compared)).coverage(index, length)
  segments = runs(is_listed).filter(run => is_listed[run.from]).map(run => {
    (moved(run.from, :start, changes, slack), moved(run.to, :end, changes, slack))
  })

  List.filled_by(length, position => {
    if segments.any(((from, to)) => from <= position < to) { Comparison.matches } else { :differs }
  })
}

type End = start | end

// The nearest change within the slack. Of two as near, it's the one that shortens the segment.
fn moved(position: Int, end: End, changes: [Int], slack: Slack) -> Int {
  changes
      .filter(place => (place - position).abs() <= slack)
      .min_by(place => ((place - position).abs(), if end == :start { -place } else { place }))
    else position
}

// The longest ranges over which the value stays the same, in order.
fn runs<T: Equal>(values: [T]) -> List<Range> {
  var found = List<Range>(), from = 0
  for to in 1..=values.size {
    if to == values.size or values[to] != values[from] {
      found.push(Range { from, to })
      from = to
    }
  }

  found
}
