// The study that's open, its history, and the chromosome of it that's being worked on.
import storage
import extra/undo
import widgets/toasts
import ./analysis { Basis, analyze }
import ./chromosome { Chromosome }
import ./gesture { Gesture }
import ./invented
import ./study { Study }
import ./swap { Swap }
import ./unreadable { study_key }

live slot = storage.slot(study_key, invented.study(), on.outside_change: forget_history())

pub var history = undo.History<Study>.new(max_steps: 200)
pub var chromosome_index = 0

// The selection is kept as a position, so that it stays put when stretches are split or joined.
var selected_position = 0

// The weakest basis on which a cell is filled in.
pub var fill = Basis.likely

// A gesture shows while it's being made, but only becomes part of the study when it's finished.
pub var gesture: Gesture? = none

pub live study = @slot.value
pub live names = @study.names
pub live saved_chromosome = @study.chromosomes[@chromosome_index]
pub live chromosome = with_gesture(@saved_chromosome, @gesture)
pub live analysis = analyze(@chromosome)

pub live selected = match @gesture {
  some(:slide(_, _)) => @saved_chromosome.index_at(@selected_position)
  else => @chromosome.index_at(@selected_position)
}

fn with_gesture(take saved: Chromosome, unfinished: Gesture?) -> Chromosome {
  if unfinished is some(gesture) { gesture.apply(edit saved) }
  saved
}

pub fn open_chromosome(index: Int) {
  @gesture = none
  @chromosome_index = index
  @selected_position = 0
}

pub fn select(index: Int) {
  if @chromosome.stretches.get(index) is some(stretch) { @selected_position = stretch.from }
}

pub fn set_fill(weakest: Basis) { @fill = weakest }

pub fn show_gesture(unfinished: Gesture?) { @gesture = unfinished }

pub fn finish_gesture() {
  finished = @gesture.take() else return
  if finished is :slide(boundary, position) { return move_boundary(boundary, position) }
  change_chromosome(it => finished.apply(edit it))
  select(@chromosome.index_at(finished.position()))
}

// The same stretch stays selected, even if the boundary passes the position that was.
pub fn move_boundary(boundary: Int, position: Int) {
  index = @selected
  change_chromosome(it => it.move_boundary(boundary, position))
  select(index)
}

// Callers count the stretches as they're shown, so an unfinished gesture is kept as it stands.
pub fn study_as_shown() -> Study {
  var shown = @study
  shown.chromosomes[@chromosome_index] = @chromosome
  shown
}

pub fn change_chromosome(make_change: fn(edit Chromosome)) {
  var changed = study_as_shown()
  make_change(edit changed.chromosomes[@chromosome_index])
  replace_study(changed)
}

pub fn replace_study(take next: Study) {
  if next == @study or not can_change() { return }
  @history.record(@study)
  show(next)
}

pub fn swap_colors(swap: Swap) { change_chromosome(it => it = swap.applied(it)) }

pub fn undo_change() {
  var earlier = @study
  if can_change() and @history.undo(edit earlier) { show(earlier) }
}

pub fn redo_change() {
  var later = @study
  if can_change() and @history.redo(edit later) { show(later) }
}

// No change is made if saving it could erase work that can't be read.
fn can_change() -> Bool {
  if unreadable.make_way() { return true }
  toasts.show(
    "There's no room to save that beside the work that couldn't be read. Download that work, and dismiss its warning.",
    kind: :error,
  )

  false
}

// This turns to a chromosome that has changed, so that Undo never does its work out of sight.
fn show(take next: Study) {
  @gesture = none
  changed = @study.changed_chromosomes(next)
  if not changed.is_empty() and not changed.has(@chromosome_index) { open_chromosome(changed[0]) }
  @slot.set(next)
}

// If the text was saved in place of the study, the one that's open is saved there instead.
pub fn discard_unreadable(text: Str) {
  (open, is_in_place) = (copy @study, unreadable.in_place_of_study() == text)
  unreadable.discard(text)
  if is_in_place { @slot.set(open) }
}

// Another tab has saved, and stepping back from here would erase what it did.
fn forget_history() {
  @gesture = none
  @history.clear()
}
