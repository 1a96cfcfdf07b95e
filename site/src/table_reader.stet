// Reads the text of a testing company's table. It's first cut into lines of fields, so a quote
// that's left open is refused before any heading or row is.
import csv
import unicode
import ./positions { least_base_pairs, nearest_megabase, whole_number }
import ./segment_table { Row, Table }
import ./study { lengths }

// Lines are counted from 1, blank ones too. A table that has nothing in it has no line to blame.
pub data TableError { line: Int?, problem: Text }

// The count takes in blank headings too.
data Columns { chromosome: Int, start: Int, end: Int, count: Int }

// Names aren't read, so a quote inside one, or a space beside it, is no reason to refuse its row.
const leniency = csv.Leniency { quotes: :allow_stray, trim_around_quotes: true }

pub fn is_given(text: Str) -> Bool { not unicode.trim(text).is_empty() }

pub fn read_table(text: Str) -> Table {
  var lines = filled_lines(text)
  if lines.is_empty() {
    fail TableError {
      line: none,
      problem: "it's empty. Give its headings, even if it has no rows.",
    }
  }

  columns = columns_in(lines.remove(0))
  rows = lines.filter_map(line => row_in(line, columns))
  Table { rows, skipped: lines.size - rows.size }
}

data TextLine { number: Int, fields: List<Text> }

fn TextLine.error(self, problem: Str) -> TableError { TableError { line: @number, problem } }

fn filled_lines(text: Str) -> List<TextLine> {
  unified = with_plain_endings(text)
  written = unified.lines()
  separator = separator_of(written.first_where(line => is_given(line)) else "")
  var lines = List<TextLine>()
  for index, line in written {
    number = index + 1
    fields = fields_of(line, number, separator)
    if fields.any(field => is_filled(field, separator)) {
      lines.push(TextLine { number, fields: fields.map(it => Text(unicode.trim(it))) })
    }
  }

  lines
}

fn with_plain_endings(text: Str) -> Text { text.replace("\r\n", "\n").replace("\r", "\n") }

// Each line is read by itself, so that a quote that's left open can't take in the rows below it.
fn fields_of(line: Str, number: Int, separator: csv.Separator) -> List<Text> {
  var rows = csv.rows(csv.repair(line, separator, leniency), separator) catch error {
    fail TableError { line: number, problem: "{error.kind.message()}." }
  }

  if rows.is_empty() { [] } else { rows.remove(0) }
}

// A separator that's inside a field was in quotes, as when two ditto marks close one another. So it
// counts as something written, even if it's a tab.
fn is_filled(field: Str, separator: csv.Separator) -> Bool {
  is_given(field) or field.has(separator)
}

// A tab that's in quotes, or at either end, doesn't separate two headings.
fn separator_of(headings: Str) -> csv.Separator {
  var is_quoted = false
  for letter in unicode.trim(headings).chars {
    if letter == '"' { is_quoted = not is_quoted }
    if letter == '\t' and not is_quoted { return '\t' }
  }

  ','
}

fn columns_in(line: TextLine) -> Columns {
  headings = line.fields.map(field => unicode.lower(field))
  chromosome = headings.find_where(heading => heading.starts_with("chr"))
    else fail line.error(`no heading begins with "chr".`)
  start = headings.find_where(heading => has_word(heading, "start"))
    else fail line.error(`no heading has the word "start".`)
  end = headings.find_where(heading => has_word(heading, "end"))
    else fail line.error(`no heading has the word "end".`)
  Columns { chromosome, start, end, count: headings.size }
}

// A word is a run of letters, so "end_bp" has "end", and "gender" doesn't.
fn has_word(heading: Str, wanted: Str) -> Bool {
  var spaced = ""
  for letter in heading.chars {
    spaced.push_char(if unicode.is_letter(letter) { letter } else { ' ' })
  }

  spaced.words().list().has(wanted)
}

// It's none for the X chromosome, which the page leaves out.
fn row_in(line: TextLine, columns: Columns) -> Row? {
  // A row that's too long may have been shifted, so not even its chromosome can be trusted.
  check_length(line, columns)
  chromosome = try chromosome_in(line, columns)
  (from, to) = positions_in(line, columns, chromosome)
  Row { chromosome, from, to }
}

fn check_length(line: TextLine, columns: Columns) {
  last = line.fields.find_last_where(field => not field.is_empty()) else return
  if last >= columns.count {
    fail line.error(
      "there's something in field {last + 1}, but the headings stop at field {columns.count}."
    )
  }
}

// It's counted from 0, and is none for the X.
fn chromosome_in(line: TextLine, columns: Columns) -> Int? {
  name = line.field(columns.chromosome, "chromosome")
  if name is "X" | "x" | "23" { return none }
  if name.parse_digits(10) is some(number) and 1 <= number <= lengths.size { return number - 1 }
  fail line.error("there's no chromosome \"{name}\". Give 1 to 23, or X.")
}

// The start and the end, rounded to megabases.
fn positions_in(line: TextLine, columns: Columns, chromosome: Int) -> (Int, Int) {
  (start, end) = (line.position(columns.start, "start"), line.position(columns.end, "end"))
  (the_end, length) = ("the end, {end.with_commas()},", lengths[chromosome])
  if end < start { fail line.error("{the_end} is before the start.") }
  if end < least_base_pairs {
    fail line.error("{the_end} is below {least_base_pairs.with_commas()}. Give it in base pairs.")
  }

  if nearest_megabase(end) > length {
    fail line.error("{the_end} is past chromosome {chromosome + 1}, which ends at {length} Mb.")
  }

  (nearest_megabase(start), nearest_megabase(end))
}

fn TextLine.field(self, column: Int, what: Str) -> Text {
  if @fields.get(column) is some(field) and not field.is_empty() { return field }
  fail @error("the {what} is missing.")
}

fn TextLine.position(self, column: Int, what: Str) -> Int {
  field = @field(column, what)
  if whole_number(field) is some(base_pairs) and base_pairs >= 0 { return base_pairs }
  fail @error("the {what}, \"{field}\", isn't a whole number of base pairs.")
}
