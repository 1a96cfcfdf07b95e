// The chromosome as lanes of cells: three for the pairs' matches, and six for the siblings' copies.
import icons { Icon }
import ./analysis { Mark }
import ./coloring { shown_marks, switches_at }
import ./family { Pair, Side, Sibling, Strand }
import ./gesture { Lane }
import ./pointer
import ./ruler { Ruler, percent }
import ./stretch { Stretch }
import ./wording { initials, span }
import ./work

pub view Board() {
  live longest_name = work.names.siblings.map(name => name.char_count()).max() else 0

  <div
    class="board"
    style.--longest-name={@longest_name}
    class.has-brush={pointer.tool != :inspect}
  >
    <Ruler/>
    <div class="lanes">
      for pair in Pair.all { <MatchLane pair={pair}/> }
    </div>
    for sibling in Sibling.all {
      <div class="lanes sibling">
        <h3>{work.names.sibling(sibling)}</h3>
        for side in Side.all { <CopyLane strand={sibling.strand(side)}/> }
      </div>
    }
    <div class="lanes">
      <CousinLane/>
      <CheckLane/>
    </div>
    <Columns/>
  </div>
}

// The selected stretch and those that clash are marked from the top of the board to the bottom.
view Columns() {
  <div class="columns-layer" aria-hidden="true">
    for i, stretch in work.chromosome.stretches key i {
      <span
        class.is-selected={i == work.selected}
        class.is-clash={work.analysis.findings[i].is_clash()}
        style.left="{percent(stretch.from)}%"
        style.width="{percent(stretch.length())}%"
      ></span>
    }
  </div>
}

view MatchLane(pair: Pair) {
  <div class="lane">
    <span class="lane-name">
      "{work.names.sibling(pair.one)} & {work.names.sibling(pair.other)}"
    </span>
    <Track
      lane={:pair(pair)}
      class="matches"
      id="lane-{pair.name}"
      aria-label={work.names.pair(pair)}
    >
      for i, stretch in work.chromosome.stretches key i {
        level = stretch.match_for(pair)
        <Cell
          stretch={stretch}
          label={level?.phrase else "not entered"}
          class="match-{level?.name else "unknown"}"
        >
          <span class="word">{level?.label else "?"}</span>
          <span class="brief">
            if level is some(known) { "{known.copies}" } else { "?" }
          </span>
        </Cell>
      }
    </Track>
  </div>
}

view CopyLane(strand: Strand) {
  live marks = shown_marks(work.analysis, strand, work.fill)

  <div class="lane">
    <span class="lane-name muted">{strand.side.name}</span>
    <Track
      lane={:strand(strand)}
      class="copies"
      id="lane-{strand.name}"
      aria-label={work.names.strand(strand)}
    >
      for i, stretch in work.chromosome.stretches key i {
        if @marks[i] is some(mark) {
          <ColoredCell stretch={stretch} mark={mark} is_switch={switches_at(@marks, i)}/>
        } else {
          <Cell stretch={stretch} label="open" class="open">""</Cell>
        }
      }
    </Track>
  </div>
}

view ColoredCell(stretch: Stretch, mark: Mark, is_switch: Bool) {
  live name = work.names.grandparent(mark.color)

  <Cell
    stretch={stretch}
    label="{@name}, {mark.basis.name}"
    class="{mark.color.name} {mark.basis.name}"
    class.switch={is_switch}
  >
    if mark.basis == :forced { <Icon name={icons.lock}/> }
    <span class="word">
      {@name} if mark.basis == :guessed { "?" }
    </span>
    <span class="brief">{initials(@name)}</span>
  </Cell>
}

view CousinLane() {
  <div class="lane">
    <span class="lane-name muted">"Cousins"</span>
    <Track lane={:other} class="cousins" id="lane-cousins" aria-label="Cousins">
      for i, stretch in work.chromosome.stretches key i {
        cousins = work.chromosome.cousins.filter(it => stretch.is_within(it.from, it.to))
        names = cousins.map(cousin => cousin.name).join(", ")
        if cousins.is_empty() {
          <Cell stretch={stretch} label="no cousin">""</Cell>
        } else {
          <Cell stretch={stretch} label={names} class="cousin">
            for k, cousin in cousins key k { <span class="dot {cousin.line.name()}"></span> }
            <span class="word">{names}</span>
          </Cell>
        }
      }
    </Track>
  </div>
}

view CheckLane() {
  <div class="lane">
    <span class="lane-name muted">"Check"</span>
    <Track lane={:other} class="checks" id="lane-checks" aria-label="Checks">
      for i, stretch in work.chromosome.stretches key i {
        if work.analysis.findings[i].is_clash() {
          <Cell stretch={stretch} label="clashes" class="clash">
            <Icon name={icons.triangle_alert}/>
          </Cell>
        } else {
          <Cell stretch={stretch} label="fits"><Icon name={icons.check}/></Cell>
        }
      }
    </Track>
  </div>
}

view Track(lane: Lane, children: view(), ...div) {
  <div
    class="track"
    class.takes-tool={pointer.tool.works_on(lane)}
    role="group"
    on.pointerdown={pointer.press(lane, event)}
    on.pointermove={pointer.move(event)}
    on.pointerup={pointer.release(event)}
    on.pointercancel={pointer.cancel()}
    ...
  >
    children()
  </div>
}

view Cell(stretch: Stretch, label: Str, children: view(), ...span) {
  <span
    class="cell"
    role="img"
    aria-label="{span(stretch.from, stretch.to)}: {label}"
    style.left="{percent(stretch.from)}%"
    style.--width="{percent(stretch.length())}cqw"
    ...
  >
    children()
  </span>
}
