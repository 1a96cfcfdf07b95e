// What has been typed or pasted into a form for bringing in tables, and reading it.
import unicode
import ./cousin { Line, name_problem }
import ./cousin_tables { CousinTables }
import ./family { Pair, Sibling }
import ./intake { Intake, Source }
import ./positions { Slack, most_slack }
import ./segment_table { Table }
import ./sibling_tables { SiblingTables }
import ./study { Names }
import ./table_reader { is_given, read_table }

pub type Draft =
  | siblings(half: [Text; 3], full: [Text; 3])
  | cousin(name: Text, line: Line, texts: [Text; 3])

pub data DraftError { message: Text }

pub fn half_title(pair: Pair, names: Names) -> Text { "{names.pair(pair)}'s half-identical table" }

pub fn full_title(pair: Pair, names: Names) -> Text { "{names.pair(pair)}'s fully identical table" }

pub fn cousin_title(sibling: Sibling, names: Names) -> Text { "{names.sibling(sibling)}'s table" }

pub fn Draft.read(self, slack_text: Str, names: Names) -> Intake {
  source = match self {
    :siblings(half, full) => read_siblings(half, full, names)
    :cousin(name, line, texts) => read_cousin(unicode.trim(name), line, texts, names)
  }

  slack = read_slack(slack_text)
    else fail DraftError { message: "Give the slack as a whole number from 0 to {most_slack}." }
  Intake { source, slack }
}

fn read_slack(text: Str) -> Slack? { Slack.of(try text.trim().to_int()) }

expect read_slack("0") == 0 and read_slack(" 10 ") == 10
expect read_slack(each("", "-1", "11", "2.5", "three")) is none

fn read_siblings(half_texts: [Text], full_texts: [Text], names: Names) -> Source {
  var half = List<Table>(), full = List<Table>()
  for pair in Pair.all {
    half.push(read_titled(half_texts[Int(pair)], half_title(pair, names)))
    full.push(read_titled(full_texts[Int(pair)], full_title(pair, names)))
  }

  :siblings(SiblingTables { half, full })
}

fn read_cousin(name: Str, line: Line, texts: [Text], names: Names) -> Source {
  if name_problem(name) is some(message) { fail DraftError { message } }
  if not texts.any(text => is_given(text)) {
    fail DraftError { message: "Give at least one sibling's table." }
  }

  tables = Sibling.all.map(sibling => {
    text = texts[Int(sibling)]
    if is_given(text) { some(read_titled(text, cousin_title(sibling, names))) } else { none }
  })

  :cousin(CousinTables { name, line, tables })
}

fn read_titled(text: Str, title: Str) -> Table {
  read_table(text) catch error {
    place = if error.line is some(line) { "{title}, line {line}" } else { Text(title) }
    fail DraftError { message: "{place}: {error.problem}" }
  }
}
