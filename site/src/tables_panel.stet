// The card from which a testing company's tables are brought in.
import ./cousin_fields { CousinFields, first_line }
import ./draft { cousin_title, full_title, half_title }
import ./family { Pair, Sibling }
import ./tables_dialog { TableField, TablesDialog }
import ./work

type Form = closed | siblings | cousin

var form = Form.closed

pub view TablesPanel() {
  <section class="panel" aria-labelledby="tables-title">
    <header>
      <h2 id="tables-title">"Bring in tables"</h2>
      <p class="muted">"A testing company's segments, for all the chromosomes at once."</p>
    </header>
    <div class="row">
      <button on.click={@form = :siblings}>"The siblings' tables"</button>
      <button on.click={@form = :cousin}>"A cousin's tables"</button>
    </div>
    match @form {
      :closed => {}
      :siblings => <SiblingsForm on.close={@form = :closed}/>
      :cousin => <CousinForm on.close={@form = :closed}/>
    }
  </section>
}

view SiblingsForm(on.close) {
  var half: [Text; 3] = ["", "", ""]
  var full: [Text; 3] = ["", "", ""]

  <TablesDialog
    title="Bring in the siblings' tables"
    draft={:siblings(@half, @full)}
    slack_hint="Where the matches can't all be true for at most this far, their ends are lined up."
    on.close={on.close()}
  >
    <p>
      "Paste each table with its headings, or open its file. One with no rows needs just its headings."
    </p>
    for pair in Pair.all {
      <div class="table-fields">
        // allow(old-index): each pair's tables always have the same place.
        <TableField
          title={half_title(pair, work.names)}
          text={edit @half[Int(pair)]}
          autofocus={pair == :first_second}
        />
        // allow(old-index): as above.
        <TableField title={full_title(pair, work.names)} text={edit @full[Int(pair)]}/>
      </div>
    }
  </TablesDialog>
}

view CousinForm(on.close) {
  var name = ""
  var line = first_line
  var texts: [Text; 3] = ["", "", ""]

  <TablesDialog
    title="Bring in a cousin's tables"
    draft={:cousin(@name, @line, @texts)}
    slack_hint="An end moves up to this far, to where the siblings' matches change. A piece is dropped unless the tables bear out more of it than this."
    on.close={on.close()}
  >
    <CousinFields name={edit @name} line={edit @line}/>
    <p>
      "Paste or open the table that compares each sibling with the cousin. Leave it empty if they "
      "weren't compared, and give just the headings if they share nothing. On each chromosome that "
      "has a row, this replaces the segments that have the same name."
    </p>
    <div class="table-fields">
      for sibling in Sibling.all {
        // allow(old-index): each sibling's table always has the same place.
        <TableField title={cousin_title(sibling, work.names)} text={edit @texts[Int(sibling)]}/>
      }
    </div>
  </TablesDialog>
}
