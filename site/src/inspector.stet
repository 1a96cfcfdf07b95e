// The selected stretch: whether it fits, why each cell has its color, and buttons to change it.
import icons { Icon }
import ./analysis { facts_of }
import ./assignment { assignment_count }
import ./clues { clues_to_clash }
import ./extent { Extent }
import ./facts { clashing }
import ./family { Grandparent, Match, Pair, Strand }
import ./wording { clue_text, fact_text, mark_text, span }
import ./work

live stretch = work.chromosome.stretches[work.selected]
live finding = work.analysis.findings[work.selected]

pub view Inspector() {
  <section class="panel inspector" aria-label="Selected stretch">
    <Heading/>
    <Verdict/>
    <ul class="choices">
      for pair in Pair.all { <MatchChoice pair={pair}/> }
    </ul>
    <ul class="choices copy-choices">
      for strand in Strand.all { <ColorChoice strand={strand}/> }
    </ul>
    <Extent/>
  </section>
}

view Heading() {
  live count = work.chromosome.stretches.size

  <header>
    <h2>"Stretch {work.selected + 1} of {@count}"</h2>
    <span class="muted" id="selected-span">{span(@stretch.from, @stretch.to)}</span>
    <div class="steps">
      <button
        class="icon ghost small"
        aria-label="Previous stretch"
        disabled={work.selected == 0}
        on.click={work.select(work.selected - 1)}
      >
        <Icon name={icons.chevron_left}/>
      </button>
      <button
        class="icon ghost small"
        aria-label="Next stretch"
        disabled={work.selected == @count - 1}
        on.click={work.select(work.selected + 1)}
      >
        <Icon name={icons.chevron_right}/>
      </button>
    </div>
  </header>
}

view Verdict() {
  <div id="verdict" class="verdict" class.is-clash={@finding.is_clash()} role="status">
    match @finding.fit {
      :fits => <p>
        <b>"This stretch fits."</b>
        " It allows {@finding.ways} of the {assignment_count} ways to color it."
      </p>
      :clashes_alone => <LoneClash/>
      :clashes_with_neighbors => <TiedClash/>
    }
  </div>
}

view LoneClash() {
  live known = facts_of(@stretch, work.chromosome.cousins)

  <p><b>"This stretch clashes."</b>" These can't all be true:"</p>
  <ul>
    for i, fact in clashing(@known) key i { <li>"{fact_text(fact, work.names)}."</li> }
  </ul>
}

view TiedClash() {
  <p>
    <b>"This stretch clashes with its neighbors."</b>
    " A cousin's segment comes through just one grandparent, so these can't all be true:"
  </p>
  <ul>
    for i, clue in clues_to_clash(work.chromosome, work.selected) key i {
      <li>"{clue_text(clue, work.names)}."</li>
    }
  </ul>
}

view MatchChoice(pair: Pair) {
  // Pressing the chosen button again clears it.
  fn toggle(level: Match) {
    index = work.selected
    chosen = if @stretch.match_for(pair) == level { none } else { some(level) }
    work.change_chromosome(it => it.set_match(index, pair, chosen))
  }

  <li>
    <span>{work.names.pair(pair)}</span>
    <div class="segmented" role="group" aria-label="Copies on which {work.names.pair(pair)} match">
      for level in Match.all {
        <button
          class="small"
          aria-pressed={@stretch.match_for(pair) == level}
          on.click={toggle(level)}
        >
          {level.label}
        </button>
      }
    </div>
  </li>
}

view ColorChoice(strand: Strand) {
  fn toggle(color: Grandparent) {
    index = work.selected
    chosen = if @stretch.paint_on(strand) == color { none } else { some(color) }
    work.change_chromosome(it => it.set_paint(index, strand, chosen))
  }

  <li>
    <span><b>{work.names.sibling(strand.sibling)}</b>" {strand.side.name}"</span>
    <div class="swatches" role="group" aria-label="Paint for {work.names.strand(strand)}">
      for color in strand.side.grandparents() {
        <button
          class="swatch small {color.name}"
          aria-pressed={@stretch.paint_on(strand) == color}
          on.click={toggle(color)}
        >
          <span class="dot"></span><span class="name">{work.names.grandparent(color)}</span>
        </button>
      }
    </div>
    <small id="why-{strand.name}">
      {mark_text(
        @finding.mark(strand),
        work.fill,
        work.chromosome,
        work.selected,
        strand,
        work.names,
      )}
    </small>
  </li>
}
