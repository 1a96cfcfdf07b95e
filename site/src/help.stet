import icons { Icon }
import widgets/dialog
import widgets/shortcuts
import ./keys

pub view Help() {
  var is_open = false

  <button class="ghost" on.click={@is_open = true}><Icon name={icons.book_open}/>"Guide"</button>
  if @is_open {
    <dialog.Dialog class="roomy help" aria-label="Guide" on.close={@is_open = false}>
      <h2 tabindex="-1" autofocus>"How it works"</h2>
      <Method/>
      <h3>"Keys"</h3>
      <shortcuts.Sheet commands={keys.commands}/>
      <footer><button class="primary" on.click={@is_open = false}>"Close"</button></footer>
    </dialog.Dialog>
  }
}

view Method() {
  <p>
    "Everyone has two copies of each chromosome. The paternal copy is a patchwork of the father's "
    "parents, and the maternal copy of the mother's. Siblings match on a copy wherever they got it "
    "from the same grandparent, so three of them can reveal the patchwork."
  </p>
  <ol>
    <li>
      <b>"Enter the matches. "</b>
      "For each pair, mark where they match on both copies (a full match), on one (a half match) "
      "or on neither. Each change begins a new stretch, whose handle on the ruler you can drag."
    </li>
    <li>
      <b>"Paint. "</b>
      "Pick a grandparent, and click or drag along a copy. The page fills in what's forced, "
      "hatches what's likely and flags what clashes. It never paints over your own colors."
    </li>
    <li>
      <b>"Add a cousin. "</b>
      "A known cousin's segment settles which color is whose. The invented family's chromosome 2 "
      "starts out painted the wrong way round, so that you can see it happen. "
      "A segment comes through just one grandparent, even if you only know the cousin's side."
    </li>
  </ol>
  <p>
    "A forced color is only as sure as the paint and the matches that force it, and a likely one "
    "can be wrong. Your work stays in this browser, and nothing is sent anywhere."
  </p>
}
