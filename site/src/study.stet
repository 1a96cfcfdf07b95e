// One family's names and chromosomes, which is all that the page saves.
import json { Json }
import unicode
import ./chromosome { Chromosome }
import ./family { Grandparent, Pair, Sibling, Strand }

// The lengths of chromosomes 1 to 22, in megabases, in the build that testing companies use
// (GRCh37). The X is left out, since a father passes his on without a switch.
pub const lengths = [
  249, 243, 198, 191, 181, 171, 159, 146, 141, 136, 135,
  134, 115, 107, 103, 90, 81, 78, 59, 63, 48, 51,
]

pub const longest_name = 20

pub data Names { siblings: [Text; 3], grandparents: [Text; 4] }

pub data Study { names: Names, chromosomes: List<Chromosome> }
  where chromosomes.map(chromosome => chromosome.length()) == lengths

pub Study is Json

pub fn Study.blank() -> Study {
  names = Names {
    siblings: ["Sib A", "Sib B", "Sib C"],
    grandparents: ["Dad's dad", "Dad's mom", "Mom's dad", "Mom's mom"],
  }

  Study { names, chromosomes: lengths.map(length => Chromosome(length)) }
}

pub fn Study.renamed(self, names: Names) -> Study { Study { ..self, names } }

pub fn Study.changed_chromosomes(self, other: Study) -> List<Int> {
  var changed = List<Int>()
  for index, chromosome in @chromosomes {
    if chromosome != other.chromosomes[index] { changed.push(index) }
  }

  changed
}

pub fn Names.sibling(self, sibling: Sibling) -> Text { @siblings[Int(sibling)] }

pub fn Names.grandparent(self, grandparent: Grandparent) -> Text { @grandparents[Int(grandparent)] }

pub fn Names.pair(self, pair: Pair) -> Text { "{@sibling(pair.one)} and {@sibling(pair.other)}" }

pub fn Names.strand(self, strand: Strand) -> Text {
  "{@sibling(strand.sibling)}'s {strand.side.name} copy"
}

pub fn Names.trimmed(self) -> Names {
  var names = self
  for edit name in names.siblings { name = unicode.trim(name) }
  for edit name in names.grandparents { name = unicode.trim(name) }
  names
}

// Takes from a form just the names that were edited there, since the rest may be out of date.
pub fn Names.with_edits(self, before: Names, after: Names) -> Names {
  var names = self
  for i, name in after.siblings {
    if name != before.siblings[i] { names.siblings[i] = name }
  }

  for i, name in after.grandparents {
    if name != before.grandparents[i] { names.grandparents[i] = name }
  }

  names
}

// A grandchild may be named after a grandparent, but the board has to tell each generation apart.
pub fn Names.problem(self) -> Text? {
  claim (result is none) == (are_usable(@siblings) and are_usable(@grandparents))

  if @siblings.has("") or @grandparents.has("") { return "Everyone needs a name." }
  if has_long_one(@siblings) or has_long_one(@grandparents) {
    return "A name can have at most {longest_name} characters."
  }

  if has_repeat(@siblings) { return "Two siblings have the same name." }
  if has_repeat(@grandparents) { return "Two grandparents have the same name." }
  none
}

pub spec fn are_usable(names: [Text]) -> Bool {
  every i, name in names {
    name != ""
      and name.char_count() <= longest_name
      and every earlier in 0..i { names[earlier] != name }
  }
}

fn has_long_one(names: [Text]) -> Bool { names.any(name => name.char_count() > longest_name) }

fn has_repeat(names: [Text]) -> Bool {
  for i, name in names {
    if names[..i].has(name) { return true }
  }

  false
}
