// The scale along the top of the board, with a handle for each boundary between stretches.
import ./aim { nearest_boundary }
import ./pointer
import ./work

// How far along the chromosome a position is, or how much of it a length takes.
pub fn percent(megabases: Int) -> F64 { 100.0 * F64(megabases) / F64(work.chromosome.length()) }

// The inspector has fields that do the same, so a screen reader is spared the handles.
pub view Ruler() {
  live length = work.chromosome.length()
  live step = if @length > 140 { 25 } else { 10 }

  <div class="lane ruler" aria-hidden="true">
    <span class="lane-name">"Mb"</span>
    <div class="track">
      for tick in 0..=@length / @step {
        <span class="tick" style.left="{percent(tick * @step)}%">"{tick * @step}"</span>
      }
      <Handles/>
    </div>
  </div>
}

// Where handles overlap, the one that's meant is the nearest to the pointer, whichever is on top.
view Handles() {
  // How far along the ruler the pointer was last seen, from 0 to 1.
  var share = 0.0
  live nearest = nearest_boundary(@share, work.chromosome)

  fn follow(event: PointerEvent) { @share = pointer.share_of(event) }

  <div
    class="handles"
    on.pointerenter={follow(event)}
    on.pointerdown={
      follow(event)
      if @nearest is some(boundary) { pointer.grab(boundary, event) }
    }
    on.pointermove={
      follow(event)
      pointer.move(event)
    }
    on.pointerup={pointer.release(event)}
    on.pointercancel={pointer.cancel()}
  >
    for boundary in 1..work.chromosome.stretches.size {
      <Handle boundary={boundary} is_aimed_at={work.gesture is none and @nearest == boundary}/>
    }
  </div>
}

view Handle(boundary: Int, is_aimed_at: Bool) {
  live position = work.chromosome.stretches[boundary].from
  live is_held = match work.gesture {
    some(:slide(held, _)) => held == boundary
    some(:cut(at)) => at == @position
    else => false
  }

  <span
    class="handle"
    id="boundary-{boundary}"
    class.is-aimed-at={is_aimed_at}
    class.is-held={@is_held}
    class.is-pinned={not work.chromosome.is_loose(boundary)}
    style.left="{percent(@position)}%"
  >
    <span class="readout">"{@position} Mb"</span>
  </span>
}
