// The frame of a form that opens in a dialog: its title, its refusal and its buttons.
import widgets/dialog

// `children` has the fields, and `below` is anything that follows the form. A screen reader calls
// the dialog by its label, or else by its title.
pub view FormDialog(
  title: Str,
  label: Str? = none,
  problem: Text?,
  submit_label: Str = "Save",
  is_submit_primary: Bool = true,
  children: view(),
  below: view(),
  on.submit,
  on.close,
  ...dialog,
) {
  // A plain Dialog would close at a click outside, and lose what's been typed.
  <dialog.AlertDialog
    role="dialog"
    class="roomy"
    aria-label={label else title}
    on.close={on.close()}
    ...
  >
    <form on.submit={on.submit()}>
      <h2>{title}</h2>
      children()
      if problem is some(message) { <p id="refusal" class="danger" role="alert">{message}</p> }
      <footer>
        <button type="button" on.click={on.close()}>"Cancel"</button>
        <button class.primary={is_submit_primary}>{submit_label}</button>
      </footer>
    </form>
    below()
  </dialog.AlertDialog>
}
