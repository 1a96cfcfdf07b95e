import json
import random
import test_tabs { BrowserTab, css, open_tab, role, wait }
import ./helpers { open_saved_text, spans }
import ./study { Study }

with test_tabs

// This ends the first stretch at `to`, if it was longer.
fn enter_match(tab: BrowserTab, to: Int) {
  tab.type(role(:field, "From"), "0")
  tab.type(role(:field, "To"), "{to}")
  tab.click("Enter match")
}

// What each warning's download holds.
fn offered(tab: BrowserTab) -> List<Text> {
  List.filled_by(tab.count(css(".unreadable")), i => {
    tab.click(css(".unreadable:nth-of-type({i + 1}) button", text: "Download that work"))
    wait(1s)
    tab.downloads().last()?.text() else panic("nothing was downloaded")
  })
}

fn dismiss(tab: BrowserTab, answer: Str = "Dismiss", index: Int = 0) {
  tab.click(css(".unreadable:nth-of-type({index + 1}) button", text: "Dismiss this warning"))
  tab.click(css(".confirm-buttons button", text: answer))
}

test "the warning and its download outlast edits and reloads, until she dismisses it" {
  tab = open_saved_text("[1, 2")
  expect offered(tab) == ["[1, 2"]
  enter_match(tab, 10)
  expect offered(tab) == ["[1, 2"]
  tab.reload()
  expect spans(tab)[0] == "0–10 Mb" and offered(tab) == ["[1, 2"]
  dismiss(tab, answer: "Cancel")
  expect offered(tab) == ["[1, 2"]
  dismiss(tab)
  expect spans(tab)[0] == "0–10 Mb" and offered(tab).is_empty()
  tab.reload()
  expect spans(tab)[0] == "0–10 Mb" and offered(tab).is_empty()
}

test "the download is exactly what was saved" {
  set_time_limit(120s)
  for saved in [
    "",
    " \r\n\u{feff}é\u{0}🧬\\n\n",
    "\u{feff}[",
    json.encode(Study.blank()).replace("249", "250"),
  ] {
    tab = open_saved_text(saved)
    expect offered(tab) == [saved]
    enter_match(tab, 10)
    expect offered(tab) == [saved]
    dismiss(tab)
    tab.close()
  }
}

test "a warning that's dismissed before any edit doesn't come back" {
  tab = open_saved_text("[1, 2")
  dismiss(tab)
  expect tab.is_disabled("Undo")
  tab.reload()
  expect offered(tab).is_empty() and spans(tab).size == 9
  enter_match(tab, 10)
  expect offered(tab).is_empty()
}

test "work that an earlier version of the page set aside is offered too" {
  tab = open_saved_text(json.encode(Study.blank()))
  expect offered(tab).is_empty()
  tab.store(:local, "study.unread", "[1, 2")
  tab.reload()
  expect offered(tab) == ["[1, 2"] and spans(tab) == ["0–249 Mb"]
}

test "dismissing keeps the open family and its Undo, though it's the only copy" {
  tab = open_tab("/")
  enter_match(tab, 10)
  tab.store(:local, "study", "[1, 2")
  expect offered(tab) == ["[1, 2"]
  dismiss(tab)
  expect spans(tab)[0] == "0–10 Mb" and not tab.is_disabled("Undo")
  tab.reload()
  expect spans(tab)[0] == "0–10 Mb" and offered(tab).is_empty()
}

test "when the browser can't save, the work is still offered, and dismissing keeps her edits" {
  tab = open_saved_text("[1, 2")
  tab.set_storage_full(true)
  enter_match(tab, 10)
  expect offered(tab) == ["[1, 2"]
  dismiss(tab)
  expect spans(tab)[0] == "0–10 Mb" and offered(tab).is_empty()
}

test "work that's too large to be set aside is offered, and dismissing it makes room" {
  set_time_limit(120s)
  huge = "[".repeat(3_000_000)
  tab = open_saved_text(huge)
  enter_match(tab, 10)
  expect offered(tab) == [huge]
  dismiss(tab)
  tab.reload()
  expect spans(tab)[0] == "0–10 Mb" and offered(tab).is_empty()
}

test "two tabs share the warning, and its dismissal" {
  (one, other) = (open_saved_text("[1, 2"), open_tab("/"))
  enter_match(one, 10)
  expect offered(other) == ["[1, 2"]
  dismiss(other)
  expect offered(one).is_empty() and spans(one)[0] == "0–10 Mb" and not one.is_disabled("Undo")
}

test "more work that can't be read doesn't take the place of the first" {
  tab = open_saved_text("[1, 2")
  enter_match(tab, 20)
  tab.store(:local, "study", "[3")
  enter_match(tab, 10)
  tab.reload()
  expect offered(tab) == ["[1, 2", "[3"]
  expect tab.texts(css(".unreadable p"))[1].starts_with("Some later work")
  dismiss(tab)
  expect offered(tab) == ["[3"] and spans(tab)[0] == "0–10 Mb"
}

test "an edit is refused if there's no room to keep both, until one is dismissed" {
  tab = open_saved_text("[1, 2")
  enter_match(tab, 20)
  tab.store(:local, "study", "[3")
  tab.set_storage_full(true)
  enter_match(tab, 10)
  expect spans(tab)[0] == "0–20 Mb" and tab.has_text(css(".toast"), "There's no room to save that")
  expect offered(tab) == ["[1, 2", "[3"]
  dismiss(tab)
  enter_match(tab, 10)
  expect spans(tab)[0] == "0–10 Mb" and offered(tab) == ["[3"]
}

test "a yes dismisses only the work that she was asked about" {
  (one, other) = (open_saved_text("[1, 2"), open_tab("/"))
  one.click("Dismiss this warning")
  enter_match(other, 10)
  other.store(:local, "study", "[3")
  one.click("Dismiss")
  expect offered(one) == ["[3"] and offered(other) == ["[3"]
}

test "whatever two tabs do, each text is offered until it's dismissed, and no longer" {
  set_time_limit(480s)
  tabs = [open_tab("/"), open_tab("/")]
  var rng = random.new(7), kept = List<Text>(), in_place: Text? = none
  for step in 0..60 {
    tab = tabs[rng.below(2)]
    match rng.below(6) {
      // If something else saved twice running, it would erase its first text itself.
      0 | 1 => if in_place is none {
        in_place = "[{step}"
        kept.push("[{step}")
        tab.store(:local, "study", "[{step}")
      }
      2 | 3 => {
        enter_match(tab, 100 + step)
        in_place = none
      }
      4 => tab.reload()
      else => if not kept.is_empty() {
        (index, family) = (rng.below(kept.size), spans(tab))
        dismiss(tab, index: index)
        if kept.remove(index) == in_place { in_place = none }
        expect spans(tab) == family
      }
    }

    expect offered(tabs[step % 2]) == kept
  }
}
