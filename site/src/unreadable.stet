// Saved work that can't be read. It stays in the browser, just as it was, until it's discarded.
import json
import storage
import ./study { Study }

// Such a text is under the study's key until the next save, when the slot sets it aside.
pub const study_key = "study"
const aside_key = "{study_key}.unread"

// The oldest comes first.
pub var texts = stored_texts()

live other_tabs = storage.watch(study_key, on.outside_change: look_again())

fn look_again() { @texts = stored_texts() }

fn stored_texts() -> List<Text> {
  var found = List<Text>()
  aside = aside_keys().map(key => Storage.get(:local, key))
  for stored in aside + [in_place_of_study()] {
    if stored is some(text) and not found.has(text) { found.push(text) }
  }

  found
}

// The slot's own key comes last, since it has the newest of these texts.
fn aside_keys() -> List<Text> { moved_keys() + [Text(aside_key)] }

fn moved_keys() -> List<Text> {
  Storage.keys(:local).filter(key => key.starts_with("{aside_key}+"))
}

pub fn in_place_of_study() -> Text? {
  text = try Storage.get(:local, study_key)
  if json.try_decode<Study>(text) is none { text } else { none }
}

// The slot would set a second text aside on top of the first, so this moves the first to a key of
// its own. It returns false if there's no room for that, and then the study mustn't be saved.
pub fn make_way() -> Bool {
  earlier = Storage.get(:local, aside_key) else return true
  later = in_place_of_study() else return true
  if later == earlier { return true }

  // Each key is longer than the last, so it's free, and they sort by age.
  key = "{moved_keys().last() else aside_key}+"
  Storage.set(:local, key, earlier) and Storage.set(:local, aside_key, none)
}

pub fn discard(text: Str) {
  for key in aside_keys() + [Text(study_key)] {
    if Storage.get(:local, key) == text { _ = Storage.set(:local, key, none) }
  }

  look_again()
}
