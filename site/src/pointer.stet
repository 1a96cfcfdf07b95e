// The tool that's in hand, and what pressing and dragging on the board does with it.
import widgets/toasts
import ./family { Grandparent, Strand }
import ./stroke { Lane, Stroke, Tool }
import ./work

pub var tool = Tool.inspect

// The pointer that's making the stroke. Any other, such as a second finger, is ignored.
var pointer_id = 0

pub fn pick(chosen: Tool) { @tool = chosen }

pub fn press(lane: Lane, event: PointerEvent) {
  if event.button != 0 or work.stroke is not none { return }
  @pointer_id = event.id
  index = index_under(event)
  work.show_stroke(Stroke { tool: @tool, lane, start: index, end: index })
}

pub fn move(event: PointerEvent) {
  stroke = work.stroke else return
  if event.id == @pointer_id {
    work.show_stroke(Stroke { ..stroke, end: index_under(event) })
  }
}

pub fn release(event: PointerEvent) {
  stroke = work.stroke else return
  if event.id != @pointer_id { return }
  if (stroke.tool, stroke.lane) is (:color(color), :strand(strand)) and color.side != strand.side {
    explain_wrong_side(color, strand)
  }

  work.finish_stroke()
}

pub fn cancel() { work.show_stroke(none) }

fn index_under(event: PointerEvent) -> Int {
  length = work.chromosome.length()
  work.chromosome.index_at((event.x / event.width * F64(length)).floor().to_int_clamped(0, length))
}

fn explain_wrong_side(color: Grandparent, strand: Strand) {
  name = work.names.grandparent(color)
  toasts.show(
    "A {strand.side.name} copy carries only the {strand.side.parent}'s parents, so it can't be {name}.",
    kind: :warning,
  )
}
