// The cousins' segments on the open chromosome.
import fields
import icons { Icon }
import extra/data_table
import ./cousin { Cousin }
import ./cousin_dialog { CousinDialog }
import ./family { Side }
import ./wording { anchor_text, line_text, matched_text, span }
import ./work

data CousinRow {
  id: Text,
  label: Text,
  index: Int,
  name: Text,
  related: Text,
  from: Int,
  to: Int,
  matches: Text,
}

CousinRow is fields.Fields

type Form = closed | adding | editing(Cousin)

var form = Form.closed

live rows = List.filled_by(work.chromosome.cousins.size, index => row_for(index))

fn label_for(cousin: Cousin) -> Text { "{cousin.name}, {span(cousin.from, cousin.to)}" }

fn row_for(index: Int) -> CousinRow {
  cousin = work.chromosome.cousins[index]
  label = label_for(cousin)

  // The focus stays with a row's id, which therefore mustn't pass to another cousin.
  repeats = work.chromosome.cousins[..index].count(other => label_for(other) == label)
  CousinRow {
    id: "{label} {repeats}",
    label,
    index,
    name: cousin.name,
    related: line_text(cousin.line, work.names),
    from: cousin.from,
    to: cousin.to,
    matches: matched_text(cousin, work.names),
  }
}

pub view CousinList() {
  <section class="panel cousin-list" aria-labelledby="cousins-title" tabindex="-1">
    <header>
      <h2 id="cousins-title">"Known cousins"</h2>
      <button class="small end" on.click={@form = :adding}>
        <Icon name={icons.plus}/>"Add a cousin"
      </button>
    </header>
    if @rows.is_empty() {
      <p class="muted">
        "Siblings' matches alone can't tell the father's side from the mother's. "
        "A segment that they share with a known cousin can."
      </p>
    } else {
      <CousinTable/>
    }
    <ul class="anchors">
      for side in Side.all {
        <li>
          <span class="dot {side.name}"></span>
          {anchor_text(side, work.chromosome, work.names)}
        </li>
      }
    </ul>
    match @form {
      :closed => {}
      :adding => <CousinDialog original={none} on.close={@form = :closed}/>
      :editing(cousin) => <CousinDialog original={cousin} on.close={@form = :closed}/>
    }
  </section>
}

view CousinTable() {
  live columns = [
    data_table.column("name", "Cousin"),
    data_table.column("related", "Related"),
    data_table.column("from", "Segment", width: 130),
    data_table.column("matches", "Matches"),
    data_table.actions_column("Actions", width: 88),
  ]
  live table =
    data_table.table(@rows, row => row.id, @columns, default_sort: "from", is_paged: false)

  <data_table.Table table={@table} label="Cousins' segments">
    view cell(row, field) {
      match field {
        "from" => "{span(row.from, row.to)}"
        "actions" => <RowButtons row={row}/>
        else => "{@table.cell_text(row, field)}"
      }
    }
  </data_table.Table>
}

view RowButtons(row: CousinRow) {
  <button
    class="icon ghost small"
    aria-label="Edit {row.label}"
    on.click={@form = :editing(work.chromosome.cousins[row.index])}
  >
    <Icon name={icons.pencil}/>
  </button>
  <button
    class="icon ghost small"
    aria-label="Remove {row.label}"
    on.click={
      // The next row slides under the pointer, and a double click mustn't remove that one too.
      if event.click_count < 2 { work.change_chromosome(it => it.remove_cousin(row.index)) }
    }
  >
    <Icon name={icons.trash_2}/>
  </button>
}
