// Reads a testing company's table of the segments that two people share.
import csv
import unicode
import ./positions { least_base_pairs, nearest_megabase, whole_number }
import ./study { lengths }

// Chromosomes are counted from 0, as in a study, and positions are in megabases. A row may be so
// short that it covers nothing once it's rounded.
pub data Row { chromosome: Int, from: Int, to: Int }
  where 0 <= chromosome < lengths.size and 0 <= from <= to <= lengths[chromosome]

pub data Table { rows: List<Row>, skipped: Int = 0 }

// Lines are counted from 1, blank ones too. A table that has nothing in it has no line to blame.
pub data TableError { line: Int?, problem: Text }

// The count takes in blank headings too.
data Columns { chromosome: Int, start: Int, end: Int, count: Int }

// Names aren't read, so a quote inside one, or a space beside it, is no reason to refuse its row.
const leniency = csv.Leniency { quotes: :allow_stray, trim_around_quotes: true }

pub fn Table.has_row_on(self, chromosome: Int) -> Bool {
  @rows.any(row => row.chromosome == chromosome)
}

pub spec fn Table.lists(self, chromosome: Int, position: Int) -> Bool {
  any row in @rows {
    row.chromosome == chromosome and row.from <= position < row.to
  }
}

// Each has every row of the other, in whatever order and however many times.
pub spec fn Table.has_rows_of(self, other: Table) -> Bool {
  (every row in @rows { other.rows.has(row) }) and every row in other.rows { @rows.has(row) }
}

// Whether each megabase is in a segment. This is all that's used of the rows, so their order can't
// matter, and those that overlap or meet make one segment.
pub fn Table.coverage(self, chromosome: Int, length: Size) -> List<Bool> {
  claim result.size == length
  claim every position, is_listed in result { is_listed == @lists(chromosome, position) }

  rows = @rows.filter(row => row.chromosome == chromosome)
  List.filled_by(length, position => rows.any(row => row.from <= position < row.to))
}

pub fn is_given(text: Str) -> Bool { not unicode.trim(text).is_empty() }

pub fn read_table(text: Str) -> Table {
  var lines = filled_lines(text)
  if lines.is_empty() {
    fail TableError {
      line: none,
      problem: "it's empty. Give its headings, even if it has no rows.",
    }
  }

  columns = columns_in(lines.remove(0))
  rows = lines.filter_map(line => row_in(line, columns))
  Table { rows, skipped: lines.size - rows.size }
}

data Line { number: Int, fields: List<Text> }

fn Line.error(self, problem: Str) -> TableError { TableError { line: @number, problem } }

// Each line is read by itself, so that a quote that's left open can't take in the rows below it.
fn filled_lines(text: Str) -> List<Line> {
  unified = text.replace("\r\n", "\n").replace("\r", "\n")
  written = unified.lines()
  separator = separator_of(written.first_where(line => is_given(line)) else "")
  var lines = List<Line>()
  for index, line in written {
    rows = csv.rows(csv.repair(line, separator, leniency), separator) catch error {
      fail TableError { line: index + 1, problem: "{error.kind.message()}." }
    }

    fields = rows.first() else continue

    // Two ditto marks on one line are read as the quotes around a separator, which isn't blank.
    if fields.any(field => is_given(field) or field.has(separator)) {
      lines.push(Line { number: index + 1, fields: fields.map(it => Text(unicode.trim(it))) })
    }
  }

  lines
}

// A tab that's in quotes, or at either end, doesn't separate two headings.
fn separator_of(headings: Str) -> csv.Separator {
  var is_quoted = false
  for letter in unicode.trim(headings).chars {
    if letter == '"' { is_quoted = not is_quoted }
    if letter == '\t' and not is_quoted { return '\t' }
  }

  ','
}

fn columns_in(line: Line) -> Columns {
  headings = line.fields.map(field => unicode.lower(field))
  chromosome = headings.find_where(heading => heading.starts_with("chr"))
    else fail line.error(`no heading begins with "chr".`)
  start = headings.find_where(heading => has_word(heading, "start"))
    else fail line.error(`no heading has the word "start".`)
  end = headings.find_where(heading => has_word(heading, "end"))
    else fail line.error(`no heading has the word "end".`)
  Columns { chromosome, start, end, count: headings.size }
}

// A word is a run of letters, so "end_bp" has "end", and "gender" doesn't.
fn has_word(heading: Str, wanted: Str) -> Bool {
  var spaced = ""
  for letter in heading.chars {
    spaced.push_char(if unicode.is_letter(letter) { letter } else { ' ' })
  }

  spaced.words().list().has(wanted)
}

// It's none for the X chromosome, which the page leaves out.
fn row_in(line: Line, columns: Columns) -> Row? {
  // A row that's too long may have been shifted, so not even its chromosome can be trusted.
  if line.fields.find_last_where(field => not field.is_empty()) is some(last)
      and last >= columns.count {
    fail line.error(
      "there's something in field {last + 1}, but the headings stop at field {columns.count}."
    )
  }

  name = line.field(columns.chromosome, "chromosome")
  if name is "X" | "x" | "23" { return none }
  number = name.parse_digits(10) else fail line.error(unknown_chromosome(name))
  if not (1 <= number <= lengths.size) { fail line.error(unknown_chromosome(name)) }

  (start, end) = (line.position(columns.start, "start"), line.position(columns.end, "end"))
  (the_end, length) = ("the end, {end.with_commas()},", lengths[number - 1])
  if end < start { fail line.error("{the_end} is before the start.") }
  if end < least_base_pairs {
    fail line.error("{the_end} is below {least_base_pairs.with_commas()}. Give it in base pairs.")
  }

  if nearest_megabase(end) > length {
    fail line.error("{the_end} is past chromosome {number}, which ends at {length} Mb.")
  }

  Row { chromosome: number - 1, from: nearest_megabase(start), to: nearest_megabase(end) }
}

fn unknown_chromosome(name: Str) -> Text { "there's no chromosome \"{name}\". Give 1 to 23, or X." }

fn Line.field(self, column: Int, what: Str) -> Text {
  if @fields.get(column) is some(field) and not field.is_empty() { return field }
  fail @error("the {what} is missing.")
}

fn Line.position(self, column: Int, what: Str) -> Int {
  field = @field(column, what)
  if whole_number(field) is some(base_pairs) and base_pairs >= 0 { return base_pairs }
  fail @error("the {what}, \"{field}\", isn't a whole number of base pairs.")
}
