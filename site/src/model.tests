// Compares the edits and the deductions with a slow, plain model that shares no code with them. The
// model keeps every megabase apart, and tries every way of coloring it.
import ./analysis { Basis, analyze }
import ./chromosome { Chromosome }
import ./cousin { Comparison, Cousin, Line }
import ./family { Grandparent, Match, Pair, Strand }

const length = 6

type Position = Int where 0 <= it < length

type Step =
  | split(Position)
  | enter(Pair, Match, Position, Position)
  | paint(Strand, Grandparent, Position)
  | add_cousin(Line, [Comparison; 3], Position, Position)
  | remove_cousin

type Steps = List<Step> where it.size <= 10

data Spot { matches: [Match?; 3] = [none; 3], paint: [Grandparent?; 6] = [none; 6] }

data Model { spots: List<Spot>, cousins: List<Cousin> = [] }

// Each sibling's paternal copy comes first, and then their maternal copy.
fn every_coloring() -> List<List<Grandparent>> {
  var colorings: List<List<Grandparent>> = [[]]
  for place in 0..6 {
    choices = Grandparent.all[2 * (place % 2)..2 * (place % 2) + 2]
    colorings = colorings.flat_map(start => choices.map(color => start + [color]))
  }

  colorings
}

fn suits_cousin(colors: [Grandparent], cousin: Cousin) -> Bool {
  sources: List<Grandparent> = match cousin.line {
    :grandparent(source) => [source]
    :side(:paternal) => [:fathers_father, :fathers_mother]
    :side(:maternal) => [:mothers_father, :mothers_mother]
  }

  sources.any(source => [0, 1, 2].all(sibling => {
    said = cousin.comparisons[sibling]
    said == :not_compared or (said == :matches) == colors[2 * sibling..2 * sibling + 2].has(source)
  }))
}

fn Model.suits(self, position: Int, colors: [Grandparent]) -> Bool {
  spot = @spots[position]
  for place, (one, other) in [(0, 1), (0, 2), (1, 2)] {
    shared = [0, 1].count(side => colors[2 * one + side] == colors[2 * other + side])
    if spot.matches[place] is some(level) and level != [Match.neither, :one, :both][shared] {
      return false
    }
  }

  for place, paint in spot.paint {
    if paint is some(color) and color != colors[place] { return false }
  }

  @cousins.all(cousin => not (cousin.from <= position < cousin.to) or suits_cousin(colors, cousin))
}

fn take_step(step: Step, edit chromosome: Chromosome, edit model: Model) {
  match step {
    :split(position) => chromosome.split(position)
    :enter(pair, level, a, b) => {
      chromosome.enter_match(pair, level, min(a, b), max(a, b) + 1)
      for position in min(a, b)..=max(a, b) { model.spots[position].matches[Int(pair)] = level }
    }
    :paint(strand, color, position) => {
      chromosome.split(position)
      chromosome.split(position + 1)
      chromosome.set_paint(chromosome.index_at(position), strand, color)
      if Int(strand) % 2 == Int(color) / 2 { model.spots[position].paint[Int(strand)] = color }
    }
    :add_cousin(line, comparisons, a, b) => {
      if not comparisons.has(:matches) { return }
      cousin = Cousin { name: "Ruth", line, from: min(a, b), to: max(a, b) + 1, comparisons }
      chromosome.add_cousin(cousin)
      model.cousins.push(cousin)
    }
    :remove_cousin => if model.cousins.pop() is not none {
      chromosome.remove_cousin(model.cousins.size)
    }
  }
}

test "at every position, the chromosome has what was entered and forces what it should" (
  steps: Steps,
) {
  set_time_limit(120s)
  var chromosome = Chromosome(length), model = Model { spots: List.filled(length, Spot {}) }
  for step in steps { take_step(step, edit chromosome, edit model) }

  analysis = analyze(chromosome)
  for position, spot in model.spots {
    index = chromosome.index_at(position)
    stretch = chromosome.stretches[index]
    expect stretch.matches == spot.matches and stretch.paint == spot.paint

    colorings = every_coloring().filter(colors => model.suits(position, colors))
    expect analysis.findings[index].ways == colorings.size
    for place, mark in analysis.findings[index].marks {
      seen = Set.of(colorings.map(colors => colors[place]))
      expect (mark?.basis == Basis.forced) == (spot.paint[place] is none and seen.size == 1)
      if mark is some(shown) {
        expect seen.has(shown.color) or shown.color == spot.paint[place]
      }
    }
  }
}
