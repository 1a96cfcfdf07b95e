import widgets/dialog
import ./family { Grandparent, Sibling }
import ./study { longest_name }
import ./work

pub view NamesDialog(on.close) {
  var original = work.names
  var draft = work.names
  var problem: Text? = none

  fn save() {
    // Another tab may have changed some names since the form opened.
    @draft = work.names.with_edits(@original, @draft)
    @original = work.names

    names = @draft.trimmed()
    @problem = names.problem()
    if @problem is not none { return }
    work.replace_study(work.study.renamed(names))
    on.close()
  }

  // A plain Dialog would close at a click outside, and lose what's been typed.
  <dialog.AlertDialog role="dialog" class="roomy" aria-label="Names" on.close={on.close()}>
    <form on.submit={save()}>
      <h2>"Who's in the family?"</h2>
      <div class="side-by-side">
        for sibling in Sibling.all {
          <label>
            "Sibling {Int(sibling) + 1}"
            <input maxlength={longest_name} value={edit @draft.siblings[Int(sibling)]}/>
          </label>
        }
      </div>
      <div class="side-by-side halves">
        for grandparent in Grandparent.all {
          <label>
            <span><span class="dot {grandparent.name}"></span>" {grandparent.title}"</span>
            <input maxlength={longest_name} value={edit @draft.grandparents[Int(grandparent)]}/>
          </label>
        }
      </div>
      if @problem is some(problem) { <p class="danger" role="alert">{problem}</p> }
      <footer>
        <button type="button" on.click={on.close()}>"Cancel"</button>
        <button class="primary">"Save"</button>
      </footer>
    </form>
  </dialog.AlertDialog>
}
