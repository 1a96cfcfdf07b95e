// Why a stretch clashes or forces a color, when that takes the facts of stretches that it's tied
// to.
import ./analysis { facts_of, ways_alone }
import ./assignment { Assignment, Held, all_assignments, carried }
import ./chromosome { Chromosome }
import ./cousin { Cousin }
import ./facts { Fact, allowed, needed_to_rule_out }
import ./family { Grandparent, Strand }
import ./ties { held_copies, suiting, suiting_ahead }

// A fact, and the positions for which it was entered.
pub data Clue { fact: Fact, from: Int, to: Int }

pub fn clues_to_clash(chromosome: Chromosome, index: Int) -> List<Clue> {
  clues_against(chromosome, index, all_assignments())
}

pub fn clues_to_color(
  chromosome: Chromosome,
  index: Int,
  strand: Strand,
  forced: Grandparent,
) -> List<Clue> {
  unwanted = all_assignments().filter(other => carried(other, strand) != forced)
  clues_against(chromosome, index, unwanted)
}

// Enough facts to rule out these assignments of one stretch, after the cousins who tie them to it.
fn clues_against(chromosome: Chromosome, index: Int, unwanted: [Assignment]) -> List<Clue> {
  needed = needed_facts(chromosome, index, unwanted)
  first = min(index, needed.find_where(facts => not facts.is_empty()) else index)
  last = max(index, needed.find_last_where(facts => not facts.is_empty()) else index)
  tying = chromosome.cousins.filter(cousin => {
    chromosome.stretches[first + 1..last + 1].any(stretch => {
      Strand.all.any(strand => cousin.holds(strand, stretch.from, chromosome.cousins))
    })
  })

  var clues = tying.map(cousin => clue_from(cousin))
  for i, stretch in chromosome.stretches {
    for fact in needed[i] {
      clue = match fact {
        :cousin(cousin) => clue_from(cousin)
        else => Clue { fact, from: stretch.from, to: stretch.to }
      }

      if not clues.has(clue) { clues.push(clue) }
    }
  }

  clues
}

fn clue_from(cousin: Cousin) -> Clue {
  Clue { fact: :cousin(cousin), from: cousin.from, to: cousin.to }
}

// For each stretch, the facts that can't be spared. Going from left to right, each has to rule out
// whatever would join up with the facts kept behind it and with all of those ahead.
fn needed_facts(chromosome: Chromosome, index: Int, unwanted: [Assignment]) -> List<List<Fact>> {
  var alone = chromosome.stretches.map(stretch => ways_alone(stretch, chromosome.cousins))
  held = held_copies(chromosome, alone)
  alone[index].retain(way => unwanted.has(way))
  ahead = suiting_ahead(alone, held)

  (first, last) = tied_around(index, held)
  var needed = List.filled(alone.size, List<Fact>()), behind = List<Assignment>()
  for i in first..=last {
    reached = suiting(if i == index { unwanted } else { all_assignments() }, held[i], behind)
    joining = if i == last { copy reached } else { suiting(reached, held[i + 1], ahead[i + 1]) }
    needed[i] = needed_to_rule_out(facts_of(chromosome.stretches[i], chromosome.cousins), joining)
    behind = allowed(needed[i]).filter(way => reached.has(way))
  }

  needed
}

// The first and the last of the stretches that are tied to this one.
fn tied_around(index: Int, held: [Held]) -> (Int, Int) {
  var first = index, last = index
  while held[first] != 0 { first -= 1 }
  while last + 1 < held.size and held[last + 1] != 0 { last += 1 }
  (first, last)
}
