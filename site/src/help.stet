import icons { Icon }
import widgets/dialog
import widgets/shortcuts
import ./keys

pub view Help() {
  var is_open = false

  <button class="ghost" on.click={@is_open = true}><Icon name={icons.book_open}/>"Guide"</button>
  if @is_open {
    <dialog.Dialog class="roomy help" aria-label="Guide" on.close={@is_open = false}>
      <h2 tabindex="-1" autofocus>"How it works"</h2>
      <Method/>
      <h3>"Bringing in tables"</h3>
      <Tables/>
      <h3>"Short clashes"</h3>
      <ShortClashes/>
      <h3>"Keys"</h3>
      <shortcuts.Sheet commands={keys.commands}/>
      <footer><button class="primary" on.click={@is_open = false}>"Close"</button></footer>
    </dialog.Dialog>
  }
}

view Method() {
  <p>
    "Everyone has two copies of each chromosome. The paternal copy is a patchwork of the father's "
    "parents, and the maternal copy of the mother's. Siblings match on a copy wherever they got it "
    "from the same grandparent, so three of them can reveal the patchwork."
  </p>
  <ol>
    <li>
      <b>"Enter the matches. "</b>
      "For each pair, mark where they match on both copies (a full match), on one (a half match) "
      "or on neither. Each change begins a new stretch, whose handle on the ruler you can drag."
    </li>
    <li>
      <b>"Paint. "</b>
      "Pick a grandparent, and click or drag along a copy. The page fills in what's forced, "
      "hatches what's likely and flags what clashes. It never paints over your own colors."
    </li>
    <li>
      <b>"Add a cousin. "</b>
      "A known cousin's segment settles which color is whose. The invented family's chromosome 2 "
      "starts out painted the wrong way round, so that you can see it happen. "
      "A segment comes through just one grandparent, even if you only know the cousin's side. "
      "Two that meet, with the same name and side, come through the same one if a sibling matches in both."
    </li>
  </ol>
  <p>
    "A forced color is only as sure as the paint and the matches that force it, and a likely one "
    "can be wrong. Your work stays in this browser, and nothing is sent anywhere."
  </p>
}

view Tables() {
  <p>
    "A table is one comparison from a testing company, pasted or opened from a file, with tabs or "
    "commas between its fields. Its headings have to name the chromosome, the start and the end, "
    "and its positions are in base pairs. Rows for X are skipped, and a bad row refuses everything."
  </p>
  <ul>
    <li>
      <b>"The slack "</b>
      "is how many megabases two ends may be apart and still be taken for the same place."
    </li>
    <li>
      <b>"The siblings "</b>
      "need a half-identical and a fully identical table for each pair, which replace its matches. "
      "Where no table lists anything, the matches are left blank. A run whose three matches can't "
      "all be true is shared between its neighbors if it's no longer than the slack. A longer one "
      "stays, and clashes."
    </li>
    <li>
      <b>"A cousin "</b>
      "needs a table for each sibling who was compared. Bring in the siblings first, since each end "
      "moves to the nearest change in their matches within the slack. The segments are then cut "
      "wherever who matches changes. A piece is kept whole if the tables, with no end moved, say "
      "just what it does for more megabases than the slack, and is otherwise dropped. Those that "
      "are kept replace the segments that have that name."
    </li>
  </ul>
  <p>
    "Only chromosomes that have a row change, and no paint does. The preview says which they are, "
    "and what would clash. Nothing changes until you accept, and one Undo takes it all back."
  </p>
}

view ShortClashes() {
  <p>
    "A short clash is a run of clashing stretches, at most 10 Mb long in all, with a stretch that "
    "fits on each side. "
    <b>"Paint across short clashes"</b>
    ", in the Whole chromosome menu, does every one on the open chromosome. Wherever a copy shows "
    "the same color just before and just after one, as far as the board is filled in, that color is "
    "painted across it. Cells that you've painted keep their colors, and one Undo takes it all back."
  </p>
}
