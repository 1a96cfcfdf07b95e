// A cousin's segment comes through one grandparent, even when only the side is known. So a sibling
// who matches such a cousin can't switch on that side anywhere inside the segment, and that ties
// its stretches together.
import ./assignment { Assignment, Held, held_of, keeps }
import ./chromosome { Chromosome }
import ./cousin { Cousin }
import ./family { Strand }

// Some of the assignments of one stretch.
pub type Ways = List<Assignment>

// The copies that are held where each stretch begins, given what each allows by itself. A stretch
// that clashes by itself isn't tied to its neighbors, so that its mistake doesn't sway them.
pub fn held_copies(chromosome: Chromosome, alone: [Ways]) -> List<Held> {
  List.filled_by(alone.size, i => {
    if i == 0 or alone[i - 1].is_empty() or alone[i].is_empty() { return 0 }
    held_at(chromosome.stretches[i].from, chromosome.cousins)
  })
}

fn held_at(position: Int, cousins: [Cousin]) -> Held {
  held_of(Strand.all.map(strand => cousins.any(cousin => cousin.holds(strand, position))))
}

// Of what each stretch allows by itself, what also suits all the stretches that it's tied to.
pub fn narrowed(alone: [Ways], held: [Held]) -> List<Ways> {
  (behind, ahead) = (suiting_behind(alone, held), suiting_ahead(alone, held))
  List.filled_by(alone.size, i => behind[i].filter(way => ahead[i].has(way)))
}

fn suiting_behind(alone: [Ways], held: [Held]) -> List<Ways> {
  var ways: List<Ways> = alone
  for i in 1..alone.size { ways[i] = suiting(alone[i], held[i], ways[i - 1]) }
  ways
}

pub fn suiting_ahead(alone: [Ways], held: [Held]) -> List<Ways> {
  var ways: List<Ways> = alone
  for i in reverse 1..alone.size { ways[i - 1] = suiting(alone[i - 1], held[i], ways[i]) }
  ways
}

// The ways that can stand next to one of a neighbor's. Where no copy is held, any can.
pub fn suiting(ways: [Assignment], held: Held, neighbors: [Assignment]) -> Ways {
  if held == 0 { return ways }
  ways.filter(way => neighbors.any(other => keeps(held, way, other)))
}
