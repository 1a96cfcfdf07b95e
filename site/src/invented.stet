// The family that the page starts with. Its matches and cousins are worked out from a made-up
// inheritance, so they're sure to have an explanation.
import random
import ./assignment { Assignment, assignment_count, assignment_of, carried, match_of }
import ./chromosome { Chromosome }
import ./cousin { Comparison, Cousin, Line }
import ./family { Grandparent, Pair, Sibling, Strand }
import ./study { Names, Study, lengths }
import ./swap { Swap }

const seed = 1911
const shortest_stretch = 7

// Each of these is a second cousin through the grandparent in the same place.
const second_cousins: [Text; 4] = ["Ruth Hale", "Owen Pryce", "Pilar Vega", "Nico Ferrer"]

data Crossover { position: Int, strand: Strand }

// What the siblings really inherited on one chromosome.
data Truth { length: Int, start: Assignment, crossovers: List<Crossover> }

pub fn study() -> Study {
  names = Names {
    siblings: ["Ada", "Ben", "Cora"],
    grandparents: ["Walter", "Edith", "Tomás", "Inés"],
  }

  chromosomes = List.filled_by(lengths.size, index => match index {
    0 => first()
    1 => second()
    else => simulated(index)
  })

  Study { names, chromosomes }
}

// Chromosome 1 is written by hand, so that the first screen has a little of everything.
fn first_truth() -> Truth {
  start = assignment_of([
    :fathers_father, :mothers_father,
    :fathers_father, :mothers_mother,
    :fathers_mother, :mothers_mother,
  ])

  crossovers: List<Crossover> = [
    Crossover { position: 28, strand: :second_maternal },
    Crossover { position: 54, strand: :third_paternal },
    Crossover { position: 83, strand: :first_maternal },
    Crossover { position: 112, strand: :second_paternal },
    Crossover { position: 146, strand: :third_maternal },
    Crossover { position: 175, strand: :first_paternal },
    Crossover { position: 203, strand: :second_maternal },
    Crossover { position: 226, strand: :third_paternal },
  ]

  Truth { length: lengths[0], start, crossovers }
}

fn first() -> Chromosome {
  truth = first_truth()
  var chromosome = truth.matches()
  chromosome.add_cousin(truth.cousin("Lucía Soler", :side(:maternal), :mothers_mother, 0, 28))
  chromosome.add_cousin(truth.second_cousin(:fathers_father, 146, 175))
  for index in 0..3 {
    chromosome.set_paint(index, :first_paternal, :fathers_father)
    chromosome.set_paint(index, :first_maternal, :mothers_father)
  }

  chromosome.set_paint(2, :third_paternal, :fathers_father)
  chromosome
}

// Chromosome 2 is painted with its sides the wrong way round, for the cousins to put right.
fn second() -> Chromosome {
  truth = simulated_truth(1)
  var chromosome = simulated(1)
  for index in 0..chromosome.stretches.size {
    assignment = truth.at(chromosome.stretches[index].from)
    for strand in Strand.all {
      chromosome.set_paint(index, strand, carried(assignment, strand))
    }
  }

  Swap { sides: true }.applied(chromosome)
}

fn simulated_truth(index: Int) -> Truth {
  var rng = random.stream(seed, index)
  length = lengths[index]
  var crossovers = List<Crossover>(), position = shortest_stretch + rng.below(20)
  while position <= length - shortest_stretch {
    crossovers.push(Crossover { position, strand: Strand.all[rng.below(Strand.all.size)] })
    position += shortest_stretch + rng.below(24)
  }

  Truth { length, start: rng.below(assignment_count), crossovers }
}

// About two stretches in five get a cousin, on the two sides by turns.
fn simulated(index: Int) -> Chromosome {
  var rng = random.stream(seed + 1, index)
  truth = simulated_truth(index)
  var chromosome = truth.matches()
  for stretch in truth.matches().stretches {
    if not rng.chance(0.4) { continue }
    strand = Strand.all[2 * rng.below(Sibling.all.size) + chromosome.cousins.size % 2]
    source = carried(truth.at(stretch.from), strand)
    chromosome.add_cousin(truth.second_cousin(source, stretch.from, stretch.to))
  }

  chromosome
}

fn Truth.at(self, position: Int) -> Assignment {
  var assignment = @start
  for crossover in @crossovers {
    if crossover.position <= position { assignment ^= 1 << Int(crossover.strand) }
  }

  assignment
}

fn Truth.matches(self) -> Chromosome {
  var chromosome = Chromosome(@length)
  for crossover in @crossovers { chromosome.split(crossover.position) }
  for index in 0..chromosome.stretches.size {
    assignment = @at(chromosome.stretches[index].from)
    for pair in Pair.all {
      chromosome.set_match(index, pair, match_of(assignment, pair))
    }
  }

  chromosome
}

fn Truth.second_cousin(self, source: Grandparent, from: Int, to: Int) -> Cousin {
  @cousin(second_cousins[Int(source)], :grandparent(source), source, from, to)
}

fn Truth.cousin(self, name: Str, line: Line, source: Grandparent, from: Int, to: Int) -> Cousin {
  var comparisons = [Comparison.differs; 3]
  for sibling in Sibling.all {
    if carried(@at(from), sibling.strand(source.side)) == source {
      comparisons[Int(sibling)] = :matches
    }
  }

  Cousin { name, line, from, to, comparisons }
}
