import random

fn row(number: Int, from: Int, to: Int) -> Row { Row { chromosome: number - 1, from, to } }

fn refusal(text: Str) -> (Int?, Text)? {
  _ = read_table(text) catch error { return (error.line, error.problem) }
  none
}

test "a table with tabs is read, and its row for X is skipped" {
  text = """
    Chr|B37 Start Pos'n|B37 End Pos'n|Centimorgans (cM)|SNPs
    21|14,410,000|48,090,000|62.1|9,870
    X|2,700,000|60,000,000|88.0|7,004
    """
  expect read_table(text.replace("|", "\t")) == Table { rows: [row(21, 14, 48)], skipped: 1 }
}

test "a table with commas and quotes is read, by the first column that fits" {
  text = """
    Name,Match Name,Chromosome,Start Location,End Location,Start RSID,End RSID
    Ada,"Hale, Ben",21,"14,410,000",24499999,rs1,rs2
    """
  expect read_table(text) == Table { rows: [row(21, 14, 24)] }
}

test "a heading has to begin with chr, or have start or end as a word" {
  text = "Gender,Restart,Synchrony,Endérmico,END_BP,CHROM,bp (start)\nF,9,9,9,30000000,2,10000000"
  expect read_table(text).rows == [row(2, 10, 30)]
}

test "only a tab between headings makes tabs the separator" {
  for text in [
    "\tChr,Start,End\t\n1,0,5000000",
    "\"A\tB\",Chr,Start,End\nAda\tBen,1,0,5000000",
    "\"Name, in full\"\t\"Chr\"\tStart\tEnd\nHale, Ben\t\"1\"\t0\t5,000,000",
    "\tName\tChr\tStart\tEnd\n\t\t\"1\"\t0\t\"5,000,000\"\t",
  ] {
    expect read_table(text).rows == [row(1, 0, 5)]
  }
}

test "spaces, and quotes in a name, don't stop a row from being read" {
  for name in [` "Hale, Ben" `, `Ben "Bud" Hale`, `"Bud" Hale`, `"Ben ""Bud"""`] {
    text = "Name, Chr, Start, End\n{name}, 1\u{a0}, \"1,000,000\" , 5000000 "
    expect read_table(text).rows == [row(1, 1, 5)]
  }
}

test "a line break in a name or a heading is refused, even in quotes" {
  expect refusal("Name,Chr,Start,End\n\"Ben\nHale\",1,0,5000000") == (2, "a quote isn't closed.")
  expect refusal("\"Full\nname\",Chr,Start,End\nBen,1,0,5000000") == (1, "a quote isn't closed.")
}

// Kay's rows on chromosomes 20, 21 and 22, with her name written in these ways.
fn named_rows(names: [Text; 3], separator: Str, is_name_last: Bool) -> Text {
  rests = [
    "Chr|Start|End"[..],
    "20|20000000|40000000",
    "21|20000000|40000000",
    "22|20000000|40000000",
  ]
  lines = List.filled_by(4, i => {
    name = if i == 0 { "Name" } else { names[i - 1][..] }
    if is_name_last { "{rests[i]}|{name}" } else { "{name}|{rests[i]}" }
  })

  lines.join("\n").replace("|", separator)
}

test "ditto marks are refused, by the first line that has one" {
  for separator in ["\t", ","] {
    for is_name_last in [false, true] {
      expect refusal(named_rows(["Kay", `"`, `"`], separator, is_name_last))
        == (3, "a quote isn't closed.")
      closed = named_rows(["Kay", `"Hale, Kay"`, `Kay "Kit" Hale`], separator, is_name_last)
      expect read_table(closed) == Table { rows: [20, 21, 22].map(number => row(number, 20, 40)) }
    }
  }
}

test "a line of nothing but ditto marks isn't blank, though they close one another" {
  for separator in ["\t", ","] {
    text = "Name|Chr|Start|End\nKay|20|20000000|40000000\n\"|\"|\"|\"".replace("|", separator)
    expect refusal(text) is some((some(3), _))
  }

  expect read_table("Chr\tStart\tEnd\n\"\"\t\" \"\t") == Table { rows: [] }
}

test "blank lines are ignored, but still counted, however lines end" {
  for ending in ["\n", "\r\n", "\r"] {
    lines: List<Text> = ["\u{feff}", " \t ", "Chr,Start,End", "", "1,0,5000000", "\t", ",,", ""]
    expect read_table(lines.join(ending)) == Table { rows: [row(1, 0, 5)] }
    expect refusal((lines + ["1,0"]).join(ending)) == (9, "the end is missing.")
  }
}

test "a table may have only headings, but has to have those" {
  expect read_table("chr,start,end") == Table { rows: [] }
  expect refusal(" \n\t\n") is some((none, _))
  expect refusal("\n1,0,5000000") == (2, `no heading begins with "chr".`)
  expect refusal("Chr,From,End") == (1, `no heading has the word "start".`)
  expect refusal("Chr,Start,Ending") == (1, `no heading has the word "end".`)
}

test "rows for X or 23 are skipped, whatever their positions" {
  expect read_table("Chr,Start,End\nX,1,155000000\nx,9,1\n23") == Table { rows: [], skipped: 3 }
}

test "every position is in base pairs, and is rounded to the nearest Mb" {
  text = "Chr,Start,End\n21,37,48499999\n21,9999,10000\n21,499999,500000\n21,1500000,1500000"
  expect read_table(text).rows == [row(21, 0, 48), row(21, 0, 0), row(21, 0, 1), row(21, 2, 2)]
}

test "a row that can't be right is refused, by its line" {
  refused: List<(Text, Text)> = [
    ("21,37000000,48500000", "the end, 48,500,000, is past chromosome 21, which ends at 48 Mb."),
    ("21,37,48", "the end, 48, is below 10,000. Give it in base pairs."),
    ("21,0,9999", "the end, 9,999, is below 10,000. Give it in base pairs."),
    ("21,14,410,000,48,090,000", overflowing(7, 3)),
    ("21,37000001,37000000", "the end, 37,000,000, is before the start."),
    ("24,37000000,48000000", `there's no chromosome "24". Give 1 to 23, or X.`),
    ("0,37000000,48000000", `there's no chromosome "0". Give 1 to 23, or X.`),
    ("Y,37000000,48000000", `there's no chromosome "Y". Give 1 to 23, or X.`),
    (",37000000,48000000", "the chromosome is missing."),
    ("21,,48000000", "the start is missing."),
    ("21,-1,48000000", `the start, "-1", isn't a whole number of base pairs.`),
    ("21,37.5,48000000", `the start, "37.5", isn't a whole number of base pairs.`),
    (`21,"37,5",48000000`, `the start, "37,5", isn't a whole number of base pairs.`),
    (
      "21,0,99999999999999999999",
      `the end, "99999999999999999999", isn't a whole number of base pairs.`,
    ),
    (`21,"0,48000000`, "a quote isn't closed."),
  ]
  for (line, problem) in refused {
    expect refusal("Chr,Start,End\n21,0,5000000\n{line}\n22,0,5000000\n") == (3, problem)
  }
}

fn overflowing(field: Int, headings: Int) -> Text {
  "there's something in field {field}, but the headings stop at field {headings}."
}

test "a row with anything beyond the headings is refused, even if it seems to be for X" {
  for line in ["Kay,12,5,21,20000000,40000000", "Kay,12,23,21,20000000,40000000"] {
    expect refusal("Name,cM,Chr,Start,End\n{line}") == (2, overflowing(6, 5))
  }

  expect refusal("Chr,Start,End\n1,21,20000000,40000000") == (2, overflowing(4, 3))
}

test "a blank heading counts as a field, and empty fields at a row's end do no harm" {
  for text in [
    "Name,cM,Chr,Start,End\nKay,\"12,5\",21,20000000,40000000,,",
    ",Chr,Start,End\n1,21,20000000,40000000",
    "Chr\tStart\tEnd\t\n21\t20000000\t40000000\tnew\t \t\"\"",
  ] {
    expect read_table(text) == Table { rows: [row(21, 20, 40)] }
  }
}

test "any text is read or refused, and a refusal names one of its lines" (
  pieces: List<u8>,
  has_tabs: Bool,
) {
  parts: List<Text> = [",", ",", "\t", "\n", "\n", "\"", " ", "21", "X", "0", "30000000", "é"]
  headings = if has_tabs { "chr\tstart\tend" } else { "chr,start,end" }
  text = "{headings}\n{pieces.map(piece => parts[Int(piece) % parts.size]).join("")}"
  if refusal(text) is some((line, _)) { expect line is some(at) and 2 <= at <= text.lines().size }
}

// Ways to write a name, and whether each opens a quote that it doesn't close.
table Spelling | written: Str     | is_open: Bool {
  plain        | `Kay`            | false
  quoted       | ` "Hale, Kay" `  | false
  nickname     | `Kay "Kit" Hale` | false
  leading      | `"Kit" Hale`     | false
  doubled      | `"Kay ""Kit"""`  | false
  trailing     | `Hale"`          | false
  empty        | `""`             | false
  ditto        | `"`              | true
  spaced       | ` " `            | true
  unclosed     | `"Kay`           | true
  escaped      | `"Kay ""Kit""`   | true
}

type Entry = autosome(Spelling) | x(Spelling) | blank
type Entries = List<Entry> where it.size <= 8

table Ending | written: Str {
  unix       | "\n"
  windows    | "\r\n"
  old_mac    | "\r"
}

type Place = Int where 0 <= it <= 3

test "each filled line is used or counted as skipped, unless one leaves a quote open" (
  entries: Entries,
  name_place: Place,
  has_tabs: Bool,
  ending: Ending,
) {
  var headings: List<Text> = ["Chr", "Start", "End"]
  headings.insert(name_place, "Name")
  var lines: List<List<Text>> = [headings]
  var rows = List<Row>(), skipped = 0, first_open: Int? = none
  for i, entry in entries {
    (chromosome, name) = match entry {
      :autosome(name) => ("{i + 1}", name)
      :x(name) => (Text("X"), name)
      :blank => {
        lines.push([])
        continue
      }
    }

    var fields: List<Text> = [chromosome, "20000000", "40000000"]
    fields.insert(name_place, name.written)
    lines.push(fields)
    if entry is :x(_) { skipped += 1 } else { rows.push(row(i + 1, 20, 40)) }
    if name.is_open and first_open is none { first_open = lines.size }
  }

  separator = if has_tabs { "\t" } else { "," }
  text = lines.map(it => it.join(separator)).join(ending.written)
  if first_open is some(line) {
    expect refusal(text) == (line, "a quote isn't closed.")
  } else {
    expect read_table(text) == Table { rows, skipped }
  }
}

// A column, and what a row for 20–40 on chromosome 21 has in it.
table Column | heading: Str | field: Str {
  chromosome | "Chr"        | "21"
  start      | "Start"      | "20000000"
  end        | "End"        | "40000000"
  size       | "cM"         | "12"
  unnamed    | ""           | "7"
}

// A field that has no column, as when a comma parts a number. Each could pass for something else.
table Stray | written: Str {
  small     | "5"
  x         | "23"
  position  | "30000000"
  empty     | ""
}

test "a row that fills its columns is read as it's meant, and refused if strays have shifted it" (
  seed: u32,
  strays: List<Stray>,
  empties: Place,
  has_tabs: Bool,
) {
  var rng = random.new(seed), columns = Column.all.map(it => it)
  rng.shuffle(edit columns)
  var fields = columns.map(it => Text(it.field))
  for stray in strays { fields.insert(rng.below(fields.size), stray.written) }

  separator = if has_tabs { "\t" } else { "," }
  headings = columns.map(it => Text(it.heading)).join(separator)
  text = "{headings}\n\n{fields.join(separator)}{separator.repeat(empties)}"
  if strays.is_empty() {
    expect read_table(text) == Table { rows: [row(21, 20, 40)] }
  } else {
    expect refusal(text) == (3, overflowing(fields.size, columns.size))
  }
}
