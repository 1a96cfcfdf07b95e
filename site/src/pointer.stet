// The tool that's in hand, and the gestures that the pointer makes on the board.
import widgets/toasts
import ./aim { distance_of, position_at }
import ./family { Grandparent, Strand }
import ./gesture { Gesture, Lane, Tool }
import ./work

pub var tool = Tool.inspect

// The pointer that's making the gesture. Any other, such as a second finger, is ignored.
var pointer_id = 0

// Where that pointer was pressed, in pixels from the window's left edge.
var pressed_x = 0.0

// A button that's let go in another window is never reported.
task cancel_on_blur {
  loop {
    await Window.wait_for(["blur"])
    cancel()
  }
}

pub fn pick(chosen: Tool) { @tool = chosen }

pub fn press(lane: Lane, event: PointerEvent) {
  begin(@tool.pressed(lane, position_of(event)), event)
}

pub fn grab(boundary: Int, event: PointerEvent) {
  position = work.chromosome.stretches[boundary].from
  if work.chromosome.pinned_by(position) is some(cousin) {
    toasts.show("{cousin.name}'s segment ends here, so edit that to move it.")
    return
  }

  begin(:slide(boundary, position), event)
}

fn begin(gesture: Gesture, event: PointerEvent) {
  if event.button != 0 or work.gesture is not none { return }
  (@pointer_id, @pressed_x) = (event.id, event.client_x)
  work.show_gesture(gesture)
}

pub fn move(event: PointerEvent) {
  gesture = work.gesture else return
  if event.id != @pointer_id { return }
  position = match gesture {
    :slide(boundary, _) => work.saved_chromosome.stretches[boundary].from + distance_moved(event)
    else => position_of(event)
  }

  work.show_gesture(gesture.moved_to(position))
}

pub fn release(event: PointerEvent) {
  gesture = work.gesture else return
  if event.id != @pointer_id { return }
  if gesture is :stroke(:color(color), :strand(strand), _, _) and color.side != strand.side {
    explain_wrong_side(color, strand)
  }

  work.finish_gesture()
}

pub fn cancel() { work.show_gesture(none) }

// How far along its track the pointer is. The event has to come from an element that's as wide as
// the chromosome.
pub fn share_of(event: PointerEvent) -> F64 { event.x / event.width }

fn position_of(event: PointerEvent) -> Int { position_at(share_of(event), work.chromosome) }

fn distance_moved(event: PointerEvent) -> Int {
  distance_of((event.client_x - @pressed_x) / event.width, work.chromosome)
}

fn explain_wrong_side(color: Grandparent, strand: Strand) {
  name = work.names.grandparent(color)
  toasts.show(
    "A {strand.side.name} copy carries only the {strand.side.parent}'s parents, so it can't be {name}.",
    kind: :warning,
  )
}
