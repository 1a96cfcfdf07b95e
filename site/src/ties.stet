// A cousin's segment comes through one grandparent, even when only the side is known. So a sibling
// who matches such a cousin can't switch on that side anywhere inside the segment, and that ties
// its stretches together. Two segments of the same name that meet are tied in the same way, by a
// sibling who matches in both.
import ./assignment { Assignment, Held, has_copy, held_of, keeps }
import ./chromosome { Chromosome }
import ./definitions {
  can_meet, fits_ahead, fits_alone, fits_behind, is_allowed, is_held, is_possible_alone, is_tied,
}
import ./family { Strand }

part proofs/ties

// Some of the assignments of one stretch.
pub type Ways = List<Assignment>

pub spec fn are_ways_alone(alone: [Ways], chromosome: Chromosome) -> Bool {
  alone.size == chromosome.stretches.size and every i, stretch in chromosome.stretches {
    alone[i].is_empty() == (not is_possible_alone(stretch, chromosome.cousins))
      and every way: Assignment {
        alone[i].has(way) == fits_alone(stretch, chromosome.cousins, way)
      }
  }
}

pub spec fn are_held(held: [Held], chromosome: Chromosome) -> Bool {
  held.size == chromosome.stretches.size
    and every i in 0..held.size { is_held_at(held[i], chromosome, i) }
}

pub spec fn is_held_at(held: Held, chromosome: Chromosome, i: Int) -> Bool {
  (held != 0) == is_tied(chromosome, i) and every left: Assignment {
    every right: Assignment {
      meets = can_meet(chromosome, i, left, right)
      keeps(held, left, right) == meets and keeps(held, right, left) == meets
    }
  }
}

pub spec fn are_ways(ways: [Assignment], chromosome: Chromosome, i: Int) -> Bool {
  0 <= i < chromosome.stretches.size
    and every way: Assignment { ways.has(way) == is_allowed(chromosome, i, way) }
}

// The copies that are held where each stretch begins, given what each allows by itself.
pub fn held_copies(chromosome: Chromosome, alone: [Ways]) -> List<Held> {
  proved require are_ways_alone(alone, chromosome)
  claim are_held(result, chromosome)

  List.filled_by(alone.size, i => held_at(chromosome, alone, i))
}

// A stretch that clashes by itself isn't tied to its neighbors, so its mistake doesn't sway them.
fn held_at(chromosome: Chromosome, alone: [Ways], i: Int) -> Held {
  proved require are_ways_alone(alone, chromosome) and 0 <= i < alone.size
  claim is_held_at(result, chromosome, i)

  if i == 0 or alone[i - 1].is_empty() or alone[i].is_empty() { return 0 }
  (position, cousins) = (chromosome.stretches[i].from, chromosome.cousins)
  held = held_of(Strand.all.map(strand => cousins.any(it => it.holds(strand, position, cousins))))
  prove every strand: Strand { has_copy(held, strand) == is_held(chromosome, i, strand) }
  held
}

// Of what each stretch allows by itself, what also suits all the stretches that it's tied to.
pub fn narrowed(chromosome: Chromosome, alone: [Ways], held: [Held]) -> List<Ways> {
  proved require are_ways_alone(alone, chromosome) and are_held(held, chromosome)
  claim result.size == alone.size and every i, ways in result { are_ways(ways, chromosome, i) }

  (behind, ahead) = (suiting_behind(alone, held), suiting_ahead(alone, held))
  prove every i in 0..alone.size {
    every way: Assignment { behind[i].has(way) == fits_behind(chromosome, i, way) }
  } by {
    behind_is_right(chromosome, alone, held, behind, i)
  }

  prove every i in 0..alone.size {
    every way: Assignment { ahead[i].has(way) == fits_ahead(chromosome, i, way) }
  } by {
    ahead_is_right(chromosome, alone, held, ahead, i)
  }

  List.filled_by(alone.size, i => {
    is_tied_ahead = i + 1 < held.size and held[i + 1] != 0
    behind[i].filter(way => not is_tied_ahead or ahead[i].has(way))
  })
}

fn suiting_behind(alone: [Ways], held: [Held]) -> List<Ways> {
  require 0 < alone.size == held.size
  claim suit_behind(result, alone, held)

  var ways: List<Ways> = alone
  for i in 1..alone.size { ways[i] = suiting(alone[i], held[i], ways[i - 1]) }
  ways
}

pub fn suiting_ahead(alone: [Ways], held: [Held]) -> List<Ways> {
  require 0 < alone.size == held.size
  claim suit_ahead(result, alone, held)

  var ways: List<Ways> = alone
  for i in reverse 1..alone.size { ways[i - 1] = suiting(alone[i - 1], held[i], ways[i]) }
  ways
}

// The ways that can stand next to one of a neighbor's. Where no copy is held, any can.
pub fn suiting(ways: [Assignment], held: Held, neighbors: [Assignment]) -> Ways {
  claim are_suiting(result, ways, held, neighbors)

  if held == 0 { return ways }
  ways.filter(way => neighbors.any(other => keeps(held, way, other)))
}
