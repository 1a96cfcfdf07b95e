import ./study { lengths }

type Megabases = Int where 0 <= it < 249
type BasePairs = Int where 1 <= it < 1_000_000

fn is_nearest(megabases: Int, base_pairs: Int) -> Bool {
  (megabases * 1_000_000 - base_pairs).abs() <= 500_000
}

test "a segment in base pairs is read to the nearest Mb" (
  whole: Megabases?,
  rest: BasePairs,
  has_commas: Bool,
) {
  for length in lengths {
    (from, to) = (((whole else 0) % (length - 1)) * 1_000_000 + rest, length * 1_000_000)

    // A start like this one is read as megabases, since the two units can be mixed.
    if 1 < from <= length { continue }
    typed = [from, to].map(end => if has_commas { end.with_commas() } else { "{end}" })
    range = read_range(typed[0], typed[1], length)
    expect is_nearest(range.from, from) and is_nearest(range.to, to)
  }
}
