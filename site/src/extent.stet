// The part of the inspector that moves, splits and joins the selected stretch.
import icons { Icon }
import ./positions { in_megabases }
import ./work

live stretch = work.chromosome.stretches[work.selected]

pub view Extent() {
  live pin = work.chromosome.pinned_by(@stretch.from) else work.chromosome.pinned_by(@stretch.to)

  <div class="extent">
    <div class="ends">
      <BoundaryField label="From" boundary={work.selected} position={@stretch.from}/>
      <BoundaryField label="To" boundary={work.selected + 1} position={@stretch.to}/>
      <button class="small" disabled={@stretch.length() < 2} on.click={halve()}>
        <Icon name={icons.scissors}/>"Halve"
      </button>
      <button
        class="small"
        disabled={not work.chromosome.is_loose(work.selected + 1)}
        on.click={join_next()}
      >
        "Join next"
      </button>
    </div>
    if @pin is some(cousin) {
      <small>"{cousin.name}'s segment holds an end in place."</small>
    }
  </div>
}

view BoundaryField(label: Str, boundary: Int, position: Int) {
  <label>
    {label}
    <input
      inputmode="numeric"
      key={work.selected}
      aria-label="Stretch {label.lower_ascii()}, in Mb"
      disabled={not work.chromosome.is_loose(boundary)}
      value={position}
      on.change={work.move_boundary(boundary, in_megabases(value))}
    />
  </label>
}

fn halve() {
  middle = (@stretch.from + @stretch.to) / 2
  work.select(work.selected)
  work.change_chromosome(it => it.split(middle))
}

fn join_next() {
  boundary = work.selected + 1
  work.change_chromosome(it => it.remove_boundary(boundary))
}
