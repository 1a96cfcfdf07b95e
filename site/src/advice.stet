// Says how the open chromosome stands, and what could be done next.
import icons { Icon }
import ./swap { Improvement, best_swap }
import ./untested_tips { lacks_matches }
import ./wording { savings_text, swap_text }
import ./work

// This takes eight analyses, so it waits for a drag to end.
live improvement = best_swap(work.saved_chromosome)
live clashes = work.analysis.clash_count()

pub view Advice() {
  <div class="advice" role="status">
    if @clashes > 0 {
      <div class="hint is-clash">
        <Icon name={icons.triangle_alert}/>
        <p>
          "{@clashes.with_noun("stretch clashes", "stretches clash")} with what's been entered."
        </p>
        <button class="small" on.click={select_next_clash()}>"Show why"</button>
      </div>
    }
    if @improvement is some(better) {
      <div class="hint is-swap">
        <Icon name={icons.arrow_left_right}/>
        <p>"By the cousins, your colors may be the wrong way round. {offer_text(better)}"</p>
        <button class="small primary" on.click={take_offer(better)}>"Swap them"</button>
      </div>
    }
    if @clashes == 0 and @improvement is none {
      <div class="hint"><Icon name={icons.lightbulb}/><p>{next_step()}</p></div>
    }
  </div>
}

fn offer_text(better: Improvement) -> Text {
  "Swapping {swap_text(better.swap, work.names)} would {savings_text(better)}."
}

// A drag that's under way may have made the offer untrue. Then this just ends the drag, which
// brings the offer up to date.
fn take_offer(shown: Improvement) {
  if best_swap(work.chromosome) is some(better) and offer_text(better) == offer_text(shown) {
    work.swap_colors(better.swap)
  } else {
    work.finish_gesture()
  }
}

fn next_step() -> Text {
  chromosome = work.chromosome
  guessed_cells = work.analysis.cell_count(:guessed)
  if lacks_matches(chromosome) {
    "Some matches aren't entered yet. Type them in below, or split and brush them on."
  } else if not chromosome.has_paint() and chromosome.cousins.is_empty() {
    "Pick a grandparent and paint a cell. Until a cousin is known, any start will do."
  } else if guessed_cells > 0 {
    "Everything fits, and {guessed_cells.with_noun("cell", "cells")} could still go either way. "
      + "Pick a grandparent and paint one to see what follows."
  } else {
    "Everything fits, and just one explanation has the fewest switches."
  }
}

// This goes round the clashes in turn, starting after the selected stretch.
fn select_next_clash() {
  count = work.analysis.findings.size
  for step in 1..=count {
    index = (work.selected + step) % count
    if work.analysis.findings[index].is_clash() {
      work.select(index)
      Window.scroll_into_view("verdict")
      return
    }
  }
}
