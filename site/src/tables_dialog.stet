// The parts of a form that brings in tables: their fields, the slack and the preview.
import icons { Icon }
import uploads
import extra/data_table
import ./draft { Draft }
import ./form_dialog { FormDialog }
import ./intake { Intake, Outcome, Preview }
import ./positions { most_slack }
import ./work

const first_slack = 3

// What the form held when it was last read, and what came of it.
data Reading { draft: Draft, slack: Text, intake: Intake }

// `children` has the fields that `draft` comes from.
pub view TablesDialog(title: Str, draft: Draft, slack_hint: Str, children: view(), on.close) {
  var slack = "{first_slack}"
  var reading: Reading? = none
  var problem: Text? = none

  // Any edit takes the preview away, so that what's accepted is always what's in the form.
  live previewed = if @reading is some(last) and last.draft == draft and last.slack == @slack {
    some(last.intake)
  } else {
    none
  }

  fn preview() {
    (@reading, @problem) = (none, none)
    intake = draft.read(@slack, work.names) catch error {
      @problem = error.message
      return Window.scroll_into_view("refusal")
    }

    @reading = Reading { draft, slack: @slack, intake }
    Window.focus("preview-title")
    Window.scroll_into_view("preview")
  }

  // If the change is refused for want of room, the form stays, with all that was pasted.
  fn accept(intake: Intake) {
    next = intake.applied(work.study_as_shown())
    work.replace_study(next)
    if work.study == next { on.close() }
  }

  <FormDialog
    class="tables"
    title={title}
    problem={@problem}
    submit_label="Preview"
    is_submit_primary={@previewed is none}
    on.submit={preview()}
    on.close={on.close()}
  >
    children()
    <label class="slack">
      "Slack (0 to {most_slack} Mb)"
      <input inputmode="numeric" aria-describedby="slack-hint" value={edit @slack}/>
    </label>
    <small id="slack-hint" class="muted">{slack_hint}</small>
    view below() {
      if @previewed is some(intake) {
        <PreviewSection preview={intake.preview(work.study_as_shown())} on.accept={accept(intake)}/>
      }
    }
  </FormDialog>
}

pub view TableField(title: Str, edit text: Text, autofocus: Bool = false) {
  var is_unreadable = false

  // A spreadsheet may not save its names in UTF-8, and the columns that are read have no accents.
  action open_file(file: File) {
    restart if running

    bytes = await Files.read_bytes(file)
    @is_unreadable = bytes is none
    if bytes is some(found) {
      @text = (found.strip_prefix("\u{feff}") else found).utf8_lossy()
    }
  }

  <div class="table-field">
    <label>
      {title}
      <textarea wrap="off" spellcheck="false" autofocus={autofocus} value={edit @text}></textarea>
    </label>
    <uploads.FileButton
      class="ghost small"
      aria-label="Open a file for {title}"
      multiple={false}
      on.files={for file in value { open_file(file) }}
    >
      <Icon name={icons.folder_open}/>"Open a file"
    </uploads.FileButton>
    if @is_unreadable {
      <small class="danger" role="alert">"That file couldn't be read."</small>
    }
  </div>
}

view PreviewSection(preview: Preview, on.accept) {
  <section id="preview" class="preview" aria-labelledby="preview-title">
    <h3 id="preview-title" tabindex="-1">
      "{preview.used.with_noun("row", "rows")} used, and {preview.skipped.with_commas()} skipped"
    </h3>
    if preview.outcomes.is_empty() {
      <p>"No chromosome has a row, so nothing would change."</p>
    } else {
      <p>"Just these chromosomes would change, and this many stretches would clash on each."</p>
      <Outcomes outcomes={preview.outcomes}/>
    }
    <footer><button class="primary" on.click={on.accept()}>"Accept"</button></footer>
  </section>
}

view Outcomes(outcomes: List<Outcome>) {
  live columns = [
    data_table.column("chromosome", "Chromosome"),
    data_table.column("clashes", "Clashes"),
  ]
  live table = data_table.table(outcomes, it => "{it.chromosome}", @columns, is_paged: false)

  <data_table.Table table={@table} label="Chromosomes that would change" cards={false}>
    view cell(outcome, field) {
      match field {
        "clashes" if outcome.clashes == 0 => "none"
        "clashes" => <b class="danger">"{outcome.clashes}"</b>
        else => "{outcome.chromosome}"
      }
    }
  </data_table.Table>
}
