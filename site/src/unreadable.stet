// Saved work that can't be read. It stays in the browser, just as it was, until it's discarded.
import json
import storage
import ./study { Study }

// Such a text is under the study's key until the next save, when the slot sets it aside.
pub const study_key = "study"
const aside_key = "{study_key}.unread"

pub var texts = stored_texts()

live other_tabs = storage.watch(study_key, on.outside_change: look_again())

fn look_again() { @texts = stored_texts() }

fn stored_texts() -> List<Text> {
  var found = List<Text>()
  for stored in [Storage.get(:local, aside_key), in_place_of_study()] {
    if stored is some(text) and not found.has(text) { found.push(text) }
  }

  found
}

pub fn in_place_of_study() -> Text? {
  text = try Storage.get(:local, study_key)
  if json.try_decode<Study>(text) is none { text } else { none }
}

pub fn discard(text: Str) {
  for key in [aside_key, study_key] {
    if Storage.get(:local, key) == text { _ = Storage.set(:local, key, none) }
  }

  look_again()
}
