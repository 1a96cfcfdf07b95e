import ./family { Grandparent, Sibling }
import ./form_dialog { FormDialog }
import ./study { longest_name }
import ./work

pub view NamesDialog(on.close) {
  var original = work.names
  var draft = work.names
  var problem: Text? = none

  fn save() {
    // Another tab may have changed some names since the form opened.
    @draft = work.names.with_edits(@original, @draft)
    @original = work.names

    names = @draft.trimmed()
    @problem = names.problem()
    if @problem is not none { return }
    work.replace_study(work.study.renamed(names))
    on.close()
  }

  <FormDialog
    title="Who's in the family?"
    label="Names"
    problem={@problem}
    on.submit={save()}
    on.close={on.close()}
  >
    <div class="side-by-side">
      for sibling in Sibling.all {
        <label>
          "Sibling {Int(sibling) + 1}"
          <input maxlength={longest_name} value={edit @draft.siblings[Int(sibling)]}/>
        </label>
      }
    </div>
    <div class="side-by-side halves">
      for grandparent in Grandparent.all {
        <label>
          <span><span class="dot {grandparent.name}"></span>" {grandparent.title}"</span>
          <input maxlength={longest_name} value={edit @draft.grandparents[Int(grandparent)]}/>
        </label>
      }
    </div>
  </FormDialog>
}
