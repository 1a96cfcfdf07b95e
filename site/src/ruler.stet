// The scale along the top of the board, with a handle for each boundary between stretches.
import ./pointer
import ./work

// How far along the chromosome a position is, or how much of it a length takes.
pub fn percent(megabases: Int) -> F64 { 100.0 * F64(megabases) / F64(work.chromosome.length()) }

// The inspector has fields that do the same, so a screen reader is spared the handles.
pub view Ruler() {
  live length = work.chromosome.length()
  live step = if @length > 140 { 25 } else { 10 }

  <div class="lane ruler" aria-hidden="true">
    <span class="lane-name">"Mb"</span>
    <div
      class="track"
      on.pointermove={pointer.move(event)}
      on.pointerup={pointer.release(event)}
      on.pointercancel={pointer.cancel()}
    >
      for tick in 0..=@length / @step {
        <span class="tick" style.left="{percent(tick * @step)}%">"{tick * @step}"</span>
      }
      for boundary in 1..work.chromosome.stretches.size { <Handle boundary={boundary}/> }
    </div>
  </div>
}

view Handle(boundary: Int) {
  live position = work.chromosome.stretches[boundary].from
  live is_held = match work.gesture {
    some(:slide(held, _)) => held == boundary
    some(:cut(at)) => at == @position
    else => false
  }

  // The empty handler makes the handle follow the pointer, whose moves then bubble to the track.
  <span
    class="handle"
    id="boundary-{boundary}"
    class.is-held={@is_held}
    class.is-pinned={not work.chromosome.is_loose(boundary)}
    style.left="{percent(@position)}%"
    on.pointerdown={pointer.grab(boundary, event)}
    on.pointermove={}
  >
    <span class="readout">"{@position} Mb"</span>
  </span>
}
