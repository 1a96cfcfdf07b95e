// The card in which a chromosome is painted.
import ./advice { Advice }
import ./analysis { Basis }
import ./board { Board }
import ./paint_menu { PaintMenu }
import ./study { lengths }
import ./toolbar { Toolbar }
import ./work

pub view Painter() {
  <section id="painter" class="panel painter" aria-label="Painter">
    <header>
      <select
        class="chromosome-picker"
        aria-label="Chromosome"
        value={work.chromosome_index}
        on.change={work.open_chromosome(value)}
      >
        for index in 0..lengths.size { <option value="{index}">"Chromosome {index + 1}"</option> }
      </select>
      <p class="summary muted" id="summary">
        "{work.chromosome.stretches.size.with_noun("stretch", "stretches")} · "
        if work.analysis.switches == 0 {
          "no switch needed"
        } else {
          "at least {work.analysis.switches.with_noun("switch", "switches")}"
        }
        if work.analysis.clash_count() > 0 {
          ", with the paint and matches of clashing stretches left out"
        }
      </p>
      <FillChoice/>
    </header>
    <Toolbar/>
    <Board/>
    <div class="under-board"><Legend/><PaintMenu/></div>
    <Advice/>
  </section>
}

table fill_label(weakest: Basis) -> Str {
  :painted => "Nothing"
  :forced  => "Forced"
  :likely  => "Likely"
  :guessed => "Best guess"
}

table meaning(basis: Basis) -> Str {
  :painted => "by you"
  :forced  => "no other color fits"
  :likely  => "needs the fewest switches"
  :guessed => "one of several that tie"
}

view FillChoice() {
  <div class="fill-choice">
    <span class="muted" id="fill-label">"Fill in"</span>
    <div class="segmented" role="group" aria-labelledby="fill-label">
      for basis in Basis.all {
        <button class="small" aria-pressed={work.fill == basis} on.click={work.set_fill(basis)}>
          {fill_label(basis)}
        </button>
      }
    </div>
  </div>
}

view Legend() {
  <ul class="legend" aria-label="Legend">
    for basis in Basis.all {
      if not basis.is_at_least(work.fill) { continue }
      <li><span class="sample {basis.name}"></span><b>{basis.name}</b>" {meaning(basis)}"</li>
    }
    <li><span class="sample switch"></span><b>"switch"</b></li>
  </ul>
}
