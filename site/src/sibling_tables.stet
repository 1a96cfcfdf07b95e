// Turns the siblings' six tables into their matches, and lines up the ends on which they disagree.
import ./assignment { Assignment, assignment_count, match_of }
import ./chromosome { Chromosome }
import ./family { Match, Pair }
import ./positions { Slack }
import ./segment_table { Table }
import ./stretch { Matches }
import ./study { lengths }

part proofs/sibling_tables

// Each pair has a table of its half-identical segments, and one of its fully identical ones.
pub data SiblingTables { half: List<Table>, full: List<Table> }
  where half.size == 3 and full.size == 3

pub spec fn SiblingTables.list_anything(self, index: Int, position: Int) -> Bool {
  any pair: Pair {
    @half[Int(pair)].lists(index, position) or @full[Int(pair)].lists(index, position)
  }
}

pub spec fn SiblingTables.say(self, index: Int, position: Int, pair: Pair) -> Match {
  if @full[Int(pair)].lists(index, position) { return :both }
  if @half[Int(pair)].lists(index, position) { :one } else { :neither }
}

// Some way of inheriting the six copies would give just what the tables say here.
pub spec fn SiblingTables.could_be_true(self, index: Int, position: Int) -> Bool {
  any assignment: Assignment {
    every pair: Pair { match_of(assignment, pair) == @say(index, position, pair) }
  }
}

// `index` says which of the study's chromosomes this is.
pub fn SiblingTables.applied(self, chromosome: Chromosome, index: Int, slack: Slack) -> Chromosome {
  claim result.has_paint_of(chromosome)
    and result.cousins == chromosome.cousins
    and result.is_tidy()

  // No slack ever changes what was measured and could be true, or fills in what wasn't measured.
  claim every position in 0..chromosome.length() {
    every pair: Pair {
      if not @list_anything(index, position) {
        result.match_at(position, pair) is none
      } else if slack == 0 or @could_be_true(index, position) {
        result.match_at(position, pair) == @say(index, position, pair)
      }
    }
  }

  var changed = chromosome
  changed.replace_matches(lined_up(@reported(index, chromosome.length()), slack))
  changed
}

fn SiblingTables.reported(self, index: Int, length: Size) -> List<Matches> {
  claim result.size == length and every position, matches in result {
    every pair: Pair {
      matches[Int(pair)]
        == if @list_anything(index, position) { some(@say(index, position, pair)) } else { none }
    }
  }

  half = @half.map(it => it.coverage(index, length))
  full = @full.map(it => it.coverage(index, length))
  List.filled_by(length, position => {
    matches: Matches = [
      level_of(half[0][position], full[0][position]),
      level_of(half[1][position], full[1][position]),
      level_of(half[2][position], full[2][position]),
    ]

    // Some pair always matches, so if none is listed then nothing was measured.
    if matches.all(level => level == :neither) { [none; 3] } else { matches }
  })
}

table level_of(is_half: Bool, is_full: Bool) -> Match {
  _     | true  => :both
  true  | false => :one
  false | false => :neither
}

fn can_all_be_true(matches: Matches) -> Bool {
  claim result == any assignment: Assignment {
    every pair: Pair {
      matches[Int(pair)] is none or matches[Int(pair)] == match_of(assignment, pair)
    }
  }

  for assignment in 0..assignment_count {
    fits = Pair.all.all(pair => {
      matches[Int(pair)] is none or matches[Int(pair)] == match_of(assignment, pair)
    })

    if fits { return true }
  }

  false
}

fn lined_up(reported: [Matches], slack: Slack) -> List<Matches> {
  claim result.size == reported.size and every position, matches in reported {
    if slack == 0 or can_all_be_true(matches) { result[position] == matches }
  }

  is_possible = reported.map(can_all_be_true)
  List.filled_by(reported.size, position => reported[source_of(position, is_possible, slack)])
}

// The megabase whose matches this one takes.
fn source_of(position: Int, is_possible: [Bool], slack: Slack) -> Int {
  require 0 <= position < is_possible.size
  claim if is_possible[position] or slack == 0 { result == position }
  claim every from in 0..=position {
    every to in position + 1..=is_possible.size {
      if is_impossible_run(is_possible, from, to) {
        is_in_left_half = position - from <= to - 1 - position
        result
          == if to - from > slack or to - from == is_possible.size {
            position
          } else if from > 0 and (is_in_left_half or to == is_possible.size) {
            from - 1
          } else {
            to
          }
      }
    }
  }

  if is_possible[position] { return position }
  var from = position, to = position + 1
  while from > 0 and not is_possible[from - 1] { from -= 1 }
  while to < is_possible.size and not is_possible[to] { to += 1 }
  if to - from > slack { return position }
  match (from > 0, to < is_possible.size) {
    (true, true) => if position < from + (to - from).ceil_div(2) { from - 1 } else { to }
    (true, false) => from - 1
    (false, true) => to
    (false, false) => position
  }
}

// Nothing between the two positions can be true, and the run goes no further on either side.
spec fn is_impossible_run(is_possible: [Bool], from: Int, to: Int) -> Bool {
  0 <= from < to <= is_possible.size
    and (from == 0 or is_possible[from - 1])
    and (to == is_possible.size or is_possible[to])
    and every position in from..to { not is_possible[position] }
}
