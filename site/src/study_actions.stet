// The buttons that act on the whole study: its history, its names and its file.
import browser
import icons { Icon }
import json
import uploads
import widgets/dialog
import widgets/menus { Menu, MenuItem }
import widgets/toasts
import ./invented
import ./names_dialog { NamesDialog }
import ./study { Study }
import ./study_file { problem_in, read_study }
import ./work

var is_naming = false

pub view StudyActions() {
  <button class="ghost" disabled={not work.history.can_undo()} on.click={work.undo_change()}>
    <Icon name={icons.undo_2}/>"Undo"
  </button>
  <button class="ghost" disabled={not work.history.can_redo()} on.click={work.redo_change()}>
    <Icon name={icons.redo_2}/>"Redo"
  </button>
  <Menu class="ghost">
    view label() { <Icon name={icons.users}/>"Family" }
    <MenuItem on.click={@is_naming = true}>"Change the names"</MenuItem>
    <MenuItem on.click={start_blank()}>"Start a blank family"</MenuItem>
    <MenuItem on.click={restore_invented()}>"Bring back the invented family"</MenuItem>
  </Menu>
  <uploads.FileButton
    class="ghost"
    accept=".json,application/json"
    multiple={false}
    on.files={for file in value { open_file(file) }}
  >
    <Icon name={icons.folder_open}/>"Open"
  </uploads.FileButton>
  <button class="ghost" on.click={download()}><Icon name={icons.download}/>"Download"</button>
  if @is_naming { <NamesDialog on.close={@is_naming = false}/> }
}

fn download() {
  Files.download(File([json.encode(work.study)], "four-grandparents.json"))
  if problem_in(work.study) is some(problem) {
    toasts.show(
      "That download won't open again. {problem} Mend that, and download it once more.",
      kind: :warning,
      duration: 0s,
    )
  }
}

action open_file(file: File) {
  skip if running

  text = (await Files.read_text(file)) else ""
  opened = read_study(text) catch error {
    toasts.show(error.message, kind: :error)
    return
  }

  _ = await offer_to_replace(opened)
}

action start_blank() {
  skip if running

  @is_naming = await offer_to_replace(Study.blank())
}

action restore_invented() {
  skip if running

  _ = await offer_to_replace(invented.study())
}

// Undo doesn't outlast a reload, so this asks first if there's any work to lose.
fn offer_to_replace(next: Study) -> Bool {
  has_work = work.study != invented.study() and work.study != Study.blank()
  detail = "Its matches, paint and cousins will go. Download it first if you want to keep them."
  if has_work
      and not await dialog.confirm(
        "Replace this family?",
        detail: detail,
        accept: "Replace",
        is_destructive: true,
      ) {
    return false
  }

  work.replace_study(next)
  work.open_chromosome(0)
  true
}
