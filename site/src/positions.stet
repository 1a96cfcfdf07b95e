// Reads positions as a person types them. Testing companies report either megabases or base pairs,
// and both are rounded to whole megabases.

pub data Range { from: Int, to: Int } where 0 <= from < to

// How far apart two reports of the same place may be, in megabases.
pub type Slack = Int where 0 <= it <= most_slack

pub const most_slack = 10

pub data RangeError { message: Text }

// No chromosome has this many megabases, so a number this large counts base pairs.
pub const least_base_pairs = 10_000

pub fn read_range(from_text: Str, to_text: Str, length: Int) -> Range {
  claim if succeeds { result.to <= length }

  start = if starts_at_tip(from_text, to_text, length) { some(0) } else { read_position(from_text) }
  from = start else fail RangeError { message: "Give the start as a number." }
  to = read_position(to_text) else fail RangeError { message: "Give the end as a number." }
  if from < 0 or to > length {
    fail RangeError { message: "This chromosome runs from 0 to {length} Mb." }
  }

  if from >= to {
    fail RangeError { message: "The end has to be at least 1 Mb after the start." }
  }

  Range { from, to }
}

pub fn in_megabases(position: Int) -> Int {
  if position >= least_base_pairs { nearest_megabase(position) } else { position }
}

pub fn nearest_megabase(base_pairs: Int) -> Int {
  claim if base_pairs >= 0 { -500_000 <= base_pairs - result * 1_000_000 < 500_000 }

  (base_pairs / 500_000 + 1) / 2
}

// A segment in base pairs may start at the first, or too near it for the size to give the unit.
fn starts_at_tip(from_text: Str, to_text: Str, length: Int) -> Bool {
  (some(from), some(to)) = (whole_number(from_text), whole_number(to_text)) else return false
  to >= least_base_pairs and (from == 1 or length < from < least_base_pairs)
}

fn read_position(text: Str) -> Int? {
  if whole_number(text) is some(number) { return in_megabases(number) }
  (try text.trim().to_float()).round().to_int()
}

// Commas group the digits, so "12,5" isn't 125.
pub fn whole_number(text: Str) -> Int? {
  if text.trim().cut_last(',').1 is some(last_group) and last_group.size != 3 { return none }
  text.trim().replace(",", "").to_int()
}

expect read_range(" 12 ", "56.5", 100) == Range { from: 12, to: 57 }
expect read_range("752,721", "99499999", 100) == Range { from: 1, to: 99 }
expect read_range("12,5", "200", 249) fails RangeError { message: "Give the start as a number." }
expect read_range("0", "", 100) fails RangeError { message: "Give the end as a number." }
expect read_range("0", "101", 100) fails RangeError { .. }
expect read_range("-1", "5", 100) fails RangeError { .. }
expect read_range("5.1", "5.4", 100) fails RangeError { .. }
expect read_range("1", "50", 100) == Range { from: 1, to: 50 }
expect read_range("12,5", "50,000,000", 100) fails RangeError { .. }
