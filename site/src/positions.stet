// Reads the two ends of a segment as a person types them.

pub data Range { from: Int, to: Int } where 0 <= from < to

pub data RangeError { message: Text }

// No chromosome has this many megabases, so a number this large counts base pairs.
const least_base_pairs = 10_000

pub fn read_range(from_text: Str, to_text: Str, length: Int) -> Range {
  claim if succeeds { result.to <= length }

  from = read_position(from_text) else fail RangeError { message: "Give the start as a number." }
  to = read_position(to_text) else fail RangeError { message: "Give the end as a number." }
  if from < 0 or to > length {
    fail RangeError { message: "This chromosome runs from 0 to {length} Mb." }
  }

  if from >= to {
    fail RangeError { message: "The end has to be at least 1 Mb after the start." }
  }

  Range { from, to }
}

// Testing companies report either megabases or base pairs. Both are rounded to whole megabases.
fn read_position(text: Str) -> Int? {
  if text.trim().replace(",", "").to_int() is some(number) and number >= least_base_pairs {
    return (number / 500_000 + 1) / 2
  }

  (try text.trim().to_float()).round().to_int()
}

expect read_range(" 12 ", "56.5", 100) == Range { from: 12, to: 57 }
expect read_range("752,721", "99499999", 100) == Range { from: 1, to: 99 }
expect read_range("12,5", "200", 249) fails RangeError { message: "Give the start as a number." }
expect read_range("0", "", 100) fails RangeError { message: "Give the end as a number." }
expect read_range("0", "101", 100) fails RangeError { .. }
expect read_range("-1", "5", 100) fails RangeError { .. }
expect read_range("5.1", "5.4", 100) fails RangeError { .. }
