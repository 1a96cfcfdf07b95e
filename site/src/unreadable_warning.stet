// Warns of saved work that can't be read, and offers it as a download.
import browser
import icons { Icon }
import widgets/dialog
import ./unreadable
import ./work

pub view UnreadableWarnings() {
  for i, text in unreadable.texts key text {
    which = if i == 0 { "Some work" } else { "Some later work" }
    <div class="alert warning unreadable" role="alert">
      <p>"{which} that was saved in this browser couldn't be read, so it isn't shown here."</p>
      <button class="small" on.click={download(text)}>
        <Icon name={icons.download}/>"Download that work"
      </button>
      <button class="small" on.click={ask_to_dismiss(text)}>"Dismiss this warning"</button>
    </div>
  }
}

fn download(text: Str) {
  Files.download(File([text], "four-grandparents-unreadable.txt"))
}

action ask_to_dismiss(text: Text) {
  skip if running

  is_sure = await dialog.confirm(
    "Dismiss this warning?",
    detail: "The work that couldn't be read will go with it. Download it first if you want to keep it. "
      + "The family that's open won't change.",
    accept: "Dismiss",
    is_destructive: true,
  )

  if is_sure { work.discard_unreadable(text) }
}
