// A testing company's table of the segments that two people share, once its text has been read.
import ./study { lengths }

// Chromosomes are counted from 0, as in a study, and positions are in megabases. A row may be so
// short that it covers nothing once it's rounded.
pub data Row { chromosome: Int, from: Int, to: Int }
  where 0 <= chromosome < lengths.size and 0 <= from <= to <= lengths[chromosome]

pub data Table { rows: List<Row>, skipped: Int = 0 }

pub fn Table.has_row_on(self, chromosome: Int) -> Bool {
  @rows.any(row => row.chromosome == chromosome)
}

pub spec fn Table.lists(self, chromosome: Int, position: Int) -> Bool {
  any row in @rows {
    row.chromosome == chromosome and row.from <= position < row.to
  }
}

// Each has every row of the other, in whatever order and however many times.
pub spec fn Table.has_rows_of(self, other: Table) -> Bool {
  (every row in @rows { other.rows.has(row) }) and every row in other.rows { @rows.has(row) }
}

// Whether each megabase is in a segment. This is all that's used of the rows, so their order can't
// matter, and those that overlap or meet make one segment.
pub fn Table.coverage(self, chromosome: Int, length: Size) -> List<Bool> {
  claim result.size == length
  claim every position, is_listed in result { is_listed == @lists(chromosome, position) }

  rows = @rows.filter(row => row.chromosome == chromosome)
  List.filled_by(length, position => rows.any(row => row.from <= position < row.to))
}
