// Changes to the whole of the open chromosome.
import icons { Icon }
import widgets/menus { Menu, MenuItem }
import ./chromosome { Chromosome }
import ./coloring { painted_in }
import ./family { Side }
import ./short_clashes { painted_across }
import ./swap { Swap }
import ./wording { swap_text }
import ./work

const simple_swaps = [Swap.within(Side.paternal), Swap.within(Side.maternal), Swap { sides: true }]

pub view PaintMenu() {
  live is_unpainted = not work.chromosome.has_paint()
  live can_paint_across = painted_across(work.chromosome, work.fill) != work.chromosome

  <Menu class="small">
    view label() { "Whole chromosome" <Icon name={icons.chevron_down}/> }
    <MenuItem
      disabled={work.fill == :painted}
      on.click={work.change_chromosome(it => it = painted_in(it, work.fill))}
    >
      "Keep the filled-in colors as paint"
    </MenuItem>
    <MenuItem
      disabled={not @can_paint_across}
      on.click={work.change_chromosome(it => it = painted_across(it, work.fill))}
    >
      "Paint across short clashes"
    </MenuItem>
    <hr/>
    for i, swap in simple_swaps key i {
      <MenuItem disabled={@is_unpainted} on.click={work.swap_colors(swap)}>
        "Swap {swap_text(swap, work.names)}"
      </MenuItem>
    }
    <hr/>
    <MenuItem disabled={@is_unpainted} on.click={work.change_chromosome(it => it = it.unpainted())}>
      "Clear the paint"
    </MenuItem>
    <MenuItem on.click={work.change_chromosome(it => it = Chromosome(it.length()))}>
      "Clear paint, matches and cousins"
    </MenuItem>
  </Menu>
}
