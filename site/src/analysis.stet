// Checks each stretch of a chromosome, and works out a color for each cell that isn't painted.
import ./definitions {
  can_meet, explains, fits_alone, is_allowed, is_forced, is_possible, is_possible_alone, is_tied,
  ties_lead_on,
}
import ./assignment { Assignment, Held, all_assignments, carried, keeps }
import ./chromosome { Chromosome }
import ./cousin { Cousin }
import ./facts { Fact, agreed, allowed, fits }
import ./family { Grandparent, Pair, Strand }
import ./simplest { Options, all_lead_to, has_no_dead_end, is_explanation, simplest, switches_in }
import ./stretch { Stretch }
import ./ties { Ways, are_held, are_ways, held_copies, is_held_at, narrowed }

part proofs/analysis

// Why a cell has its color, from the firmest reason to the weakest.
pub type Basis = painted | forced | likely | guessed

pub data Mark { color: Grandparent, basis: Basis }

// How a stretch stands. One that clashes alone would clash even if no cousin tied it to others.
pub type Fit = fits | clashes_with_neighbors | clashes_alone

// What's found for one stretch: how it stands, how many assignments it allows, and a mark for each
// copy.
pub type Finding { pub readonly fit: Fit, pub readonly ways: Int, pub readonly marks: List<Mark?> }
  claim @marks.size == 6
  claim (@fit == :fits) == (@ways > 0)

pub data Analysis { findings: List<Finding>, switches: Int }

pub fn Basis.is_at_least(self, weakest: Basis) -> Bool { Int(self) <= Int(weakest) }

pub fn Finding.mark(self, strand: Strand) -> Mark? { @marks[Int(strand)] }

pub fn Finding.is_clash(self) -> Bool { @fit != :fits }

pub fn Analysis.clash_count(self) -> Int { @findings.count(finding => finding.is_clash()) }

pub fn Analysis.cell_count(self, basis: Basis) -> Int {
  @findings.sum(finding => finding.marks.count(mark => mark?.basis == basis))
}

pub fn analyze(chromosome: Chromosome) -> Analysis {
  claim result.findings.size == chromosome.stretches.size
  claim every i, finding in result.findings { is_sound(finding, chromosome, i) }
  claim every i, finding in result.findings {
    (finding.fit == :clashes_alone)
      == (not is_possible_alone(chromosome.stretches[i], chromosome.cousins))
  }

  // Together, the colors make an explanation that has just the number of switches that's reported.
  claim any picks: List<Assignment> {
    explains(chromosome, picks)
      and switches_in(picks) == result.switches
      and every i, finding in result.findings { finding.is_clash() or finding.shows(picks[i]) }
  }

  // No explanation has fewer, and a cell is only likely if all that have as few agree on it.
  claim every picks: List<Assignment> {
    if explains(chromosome, picks) { switches_in(picks) >= result.switches }
  }

  claim every picks: List<Assignment> {
    if explains(chromosome, picks) and switches_in(picks) == result.switches {
      every i, finding in result.findings { finding.likely_cells_agree_with(picks[i]) }
    }
  }

  // A cell is only left as a guess if another explanation with as few has the other color there.
  claim every i, finding in result.findings {
    every strand: Strand {
      if finding.mark(strand) is some(mark) and mark.basis == :guessed {
        has_rival(chromosome, result.switches, i, strand, mark.color)
      }
    }
  }

  alone = chromosome.stretches.map(stretch => ways_alone(stretch, chromosome.cousins))
  held = held_copies(chromosome, alone)
  ways = narrowed(chromosome, alone, held)
  options = ways.map(found => options_from(found))
  proof options_are_right(chromosome, held, ways, options)
  best = simplest(options, held)

  findings = List.filled_by(ways.size, i => {
    finding_for(chromosome, i, alone[i], ways[i], best.contenders[i], best.example[i])
  })

  Analysis { findings, switches: best.switches }
}

pub spec fn is_sound(finding: Finding, chromosome: Chromosome, i: Int) -> Bool {
  finding.is_clash() == (not is_possible(chromosome, i))
    and every strand: Strand { is_sound_mark(finding.mark(strand), chromosome, i, strand) }
}

// Paint shows as it is. Any other cell is forced just when all the allowed assignments agree on it,
// and is left blank just when none is allowed. No cell gets a color from the other side.
pub spec fn is_sound_mark(mark: Mark?, chromosome: Chromosome, i: Int, strand: Strand) -> Bool {
  stretch = chromosome.stretches.get(i) else return false
  if stretch.paint_on(strand) is some(color) { return mark == Mark { color, basis: :painted } }
  shown = mark else return not is_possible(chromosome, i)
  is_possible(chromosome, i)
    and shown.color.side == strand.side
    and shown.basis != :painted
    and every color: Grandparent {
      (shown == Mark { color, basis: :forced }) == is_forced(chromosome, i, strand, color)
    }
}

pub spec fn has_rival(
  chromosome: Chromosome,
  switches: Int,
  i: Int,
  strand: Strand,
  color: Grandparent,
) -> Bool {
  any picks: List<Assignment> {
    explains(chromosome, picks)
      and switches_in(picks) == switches
      and picks.get(i) is some(pick)
      and carried(pick, strand) != color
  }
}

pub spec fn Finding.shows(self, assignment: Assignment) -> Bool {
  every strand: Strand { @mark(strand)?.color == carried(assignment, strand) }
}

pub spec fn Finding.likely_cells_agree_with(self, assignment: Assignment) -> Bool {
  every strand: Strand {
    if @mark(strand) is some(mark) and mark.basis == :likely {
      mark.color == carried(assignment, strand)
    }
  }
}

pub fn facts_of(stretch: Stretch, cousins: [Cousin]) -> List<Fact> {
  claim every assignment: Assignment {
    fits(result, assignment) == fits_alone(stretch, cousins, assignment)
  }

  // Each is something that was entered for this stretch, so a reason never cites a made-up fact.
  claim every fact in result {
    match fact {
      :pair(pair, level) => stretch.match_for(pair) == level
      :cousin(cousin) => cousins.has(cousin) and stretch.is_within(cousin.from, cousin.to)
      :paint(strand, color) => stretch.paint_on(strand) == color
    }
  }

  matches = Pair.all.filter_map(pair => Fact.pair(pair, try stretch.match_for(pair)))
  covering = cousins.filter(cousin => stretch.is_within(cousin.from, cousin.to))
  paint = Strand.all.filter_map(strand => Fact.paint(strand, try stretch.paint_on(strand)))
  matches + covering.map(cousin => Fact.cousin(cousin)) + paint
}

pub fn ways_alone(stretch: Stretch, cousins: [Cousin]) -> Ways {
  claim every assignment: Assignment {
    result.has(assignment) == fits_alone(stretch, cousins, assignment)
  }

  claim result.is_empty() == (not is_possible_alone(stretch, cousins))

  ways = allowed(facts_of(stretch, cousins))
  prove if not ways.is_empty() { ways.has(ways[0]) and fits_alone(stretch, cousins, ways[0]) }
  ways
}

// A stretch that clashes can't be trusted, so an explanation may pass through it in any way.
fn options_from(ways: [Assignment]) -> Options {
  claim every assignment: Assignment {
    result.has(assignment) == (ways.is_empty() or ways.has(assignment))
  }

  if ways.is_empty() { all_assignments() } else { ways }
}

fn finding_for(
  chromosome: Chromosome,
  i: Int,
  alone: [Assignment],
  ways: [Assignment],
  contenders: [Assignment],
  example: Assignment,
) -> Finding {
  proved require are_ways(ways, chromosome, i)
  claim is_sound(result, chromosome, i) and result.is_clash() == ways.is_empty()
  claim every pick in contenders { result.likely_cells_agree_with(pick) }
  claim if ways.has(example) and contenders.has(example) { result.shows(example) }
  claim every strand: Strand {
    if contenders.has(example) and result.mark(strand) is some(mark) and mark.basis == :guessed {
      any pick in contenders { carried(pick, strand) != mark.color }
    }
  }

  stretch = chromosome.stretches[i]
  marks = Strand.all.map(strand => mark_for(strand, stretch, ways, contenders, example))
  Finding { fit: fit_of(alone, ways), ways: ways.size, marks }
}

// `alone` is what a stretch allows by itself, and `ways` is what's left of that once it's tied.
fn fit_of(alone: [Assignment], ways: [Assignment]) -> Fit {
  if not ways.is_empty() { return :fits }
  if alone.is_empty() { :clashes_alone } else { :clashes_with_neighbors }
}

fn mark_for(
  strand: Strand,
  stretch: Stretch,
  ways: [Assignment],
  contenders: [Assignment],
  example: Assignment,
) -> Mark? {
  if stretch.paint_on(strand) is some(color) { return Mark { color, basis: :painted } }
  if ways.is_empty() { return none }
  if agreed(ways, strand) is some(color) { return Mark { color, basis: :forced } }
  if agreed(contenders, strand) is some(color) { return Mark { color, basis: :likely } }
  Mark { color: carried(example, strand), basis: :guessed }
}
