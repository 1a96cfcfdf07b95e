// All 22 chromosomes at a glance, and what they add up to.
import icons { Icon }
import ./analysis { Analysis, analyze }
import ./chromosome { Chromosome }
import ./coloring { shown_marks }
import ./family { Grandparent, Sibling, Strand }
import ./shares { percent_from }
import ./work

live analyses = work.study.chromosomes.map(chromosome => analyze(chromosome))

pub view Overview() {
  <section class="panel overview" aria-labelledby="overview-title">
    <header>
      <h2 id="overview-title">"All 22 chromosomes"</h2>
      <p class="muted">
        "Each is filled in as far as the board is. Guesses don't count as traced."
      </p>
    </header>
    <div class="shares">
      for sibling in Sibling.all { <Shares sibling={sibling}/> }
    </div>
    <div class="thumbnails">
      for index, chromosome in work.study.chromosomes key index {
        <Thumbnail index={index} chromosome={chromosome} analysis={@analyses[index]}/>
      }
    </div>
  </section>
}

view Shares(sibling: Sibling) {
  live percents = Grandparent.all.map(grandparent => {
    percent_from(grandparent, sibling, work.study.chromosomes, @analyses, work.fill)
  })

  <div id="shares-{sibling.name}">
    <h3>
      {work.names.sibling(sibling)} " "
      <small class="muted">"{@percents.sum().to_fixed(1)}% traced"</small>
    </h3>
    <div class="share-bar" aria-hidden="true">
      for grandparent in Grandparent.all {
        <span class={grandparent.name} style.width="{@percents[Int(grandparent)]}%"></span>
      }
    </div>
    <ul>
      for grandparent in Grandparent.all {
        <li>
          <span class="dot {grandparent.name}"></span>
          "{work.names.grandparent(grandparent)} {@percents[Int(grandparent)].to_fixed(1)}%"
        </li>
      }
    </ul>
  </div>
}

view Thumbnail(index: Int, chromosome: Chromosome, analysis: Analysis) {
  live clashes = analysis.clash_count()
  live warning = if @clashes > 0 { ", with {@clashes.with_noun("clash", "clashes")}" } else { "" }

  <button
    class="plain thumbnail"
    id="thumbnail-{index + 1}"
    aria-label="Open chromosome {index + 1}{@warning}"
    aria-current={index == work.chromosome_index}
    on.click={
      work.open_chromosome(index)
      Window.scroll_to("painter")
    }
  >
    <span class="caption">
      "{index + 1}"
      if @clashes > 0 {
        <span class="danger"><Icon name={icons.triangle_alert}/>"{@clashes}"</span>
      }
    </span>
    <svg
      class="picture"
      viewBox="0 0 {chromosome.length()} 52"
      style.width="{chromosome.length()}px"
    >
      for strand in Strand.all {
        <MiniStrand strand={strand} chromosome={chromosome} analysis={analysis}/>
      }
    </svg>
  </button>
}

view MiniStrand(strand: Strand, chromosome: Chromosome, analysis: Analysis) {
  live top = 19 * Int(strand.sibling) + 7 * Int(strand.side)

  <rect class="blank" y={@top} width={chromosome.length()} height="6"/>
  for i, shown in shown_marks(analysis, strand, work.fill) key i {
    mark = shown else continue
    stretch = chromosome.stretches[i]
    <rect
      class="{mark.color.name} {mark.basis.name}"
      x={stretch.from}
      y={@top}
      width={stretch.length()}
      height="6"
    />
  }
}
