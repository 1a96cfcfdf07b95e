// The form that adds a cousin's segment, or changes one.
import unicode
import ./cousin { Comparison, Cousin, name_problem }
import ./cousin_fields { CousinFields, first_line }
import ./family { Sibling }
import ./form_dialog { FormDialog }
import ./positions { read_range }
import ./work

// A new segment starts out as the selected stretch.
pub view CousinDialog(original: Cousin?, on.close) {
  var name = original?.name else ""
  var line = original?.line else first_line
  var from = "{original?.from else work.chromosome.stretches[work.selected].from}"
  var to = "{original?.to else work.chromosome.stretches[work.selected].to}"
  var comparisons = original?.comparisons else [Comparison.not_compared; 3]
  var problem: Text? = none

  live title = if original is none { "Add a cousin's segment" } else { "Edit a cousin's segment" }

  fn refuse(message: Str) { @problem = message }

  fn save() {
    @name = unicode.trim(@name)
    if name_problem(@name) is some(problem) { return refuse(problem) }
    range = read_range(@from, @to, work.chromosome.length()) catch error {
      return refuse(error.message)
    }

    if not @comparisons.has(:matches) { return refuse("Say which sibling the cousin matches.") }
    cousin = Cousin {
      name: @name,
      line: @line,
      from: range.from,
      to: range.to,
      comparisons: @comparisons,
    }

    if original != cousin {
      work.change_chromosome(it => it.replace_cousin(original, cousin))
    }

    work.select(work.chromosome.index_at(cousin.from))
    on.close()
  }

  <FormDialog title={@title} problem={@problem} on.submit={save()} on.close={on.close()}>
    <CousinFields name={edit @name} line={edit @line}/>
    <div class="side-by-side">
      <label>"Starts at (Mb)" <input inputmode="decimal" value={edit @from}/></label>
      <label>"Ends at (Mb)" <input inputmode="decimal" value={edit @to}/></label>
    </div>
    <div class="side-by-side">
      for sibling in Sibling.all {
        // allow(old-index): each sibling's comparison always has the same place.
        <ComparisonField sibling={sibling} comparison={edit @comparisons[Int(sibling)]}/>
      }
    </div>
    <small class="muted">"Each answer has to hold for the whole segment."</small>
  </FormDialog>
}

view ComparisonField(sibling: Sibling, edit comparison: Comparison) {
  <label>
    {work.names.sibling(sibling)}
    <select value={edit @comparison}>
      for choice in Comparison.all { <option value={choice.name}>{choice.label}</option> }
    </select>
  </label>
}
