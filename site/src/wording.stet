// Puts facts and findings into sentences.
import unicode
import ./analysis { Basis, Mark, facts_of }
import ./chromosome { Chromosome }
import ./clues { Clue, clues_to_color }
import ./cousin { Comparison, Cousin, Line }
import ./facts { Fact, agreed, allowed, reasons }
import ./family { Grandparent, Sibling, Side, Strand }
import ./study { Names }
import ./swap { Improvement, Swap }

pub fn span(from: Int, to: Int) -> Text { "{from}–{to} Mb" }

// What stands for a name in a cell that's too narrow for it.
pub fn initials(name: Str) -> Text {
  var letters = ""
  for word in name.words() {
    for letter in word.chars {
      letters.push_char(letter)
      break
    }
  }

  unicode.upper(letters)
}

expect initials("Dad's mom") == "DM" and initials("Édith") == "É"

pub fn listed(items: [Text], last_word: Str = "and") -> Text {
  if items.size < 2 { return items.join("") }
  "{items[..items.size - 1].join(", ")} {last_word} {items[items.size - 1]}"
}

pub fn fact_text(fact: Fact, names: Names) -> Text {
  match fact {
    :pair(pair, level) => "{names.pair(pair)} match on {level.phrase}"
    :paint(strand, color) => "{names.strand(strand)} is painted {names.grandparent(color)}"
    :cousin(cousin) => "{cousin.name}, a cousin {line_text(cousin.line, names)}, matches {matched_text(cousin, names)}"
  }
}

pub fn clue_text(clue: Clue, names: Names) -> Text {
  "{fact_text(clue.fact, names)} ({span(clue.from, clue.to)})"
}

pub fn line_text(line: Line, names: Names) -> Text {
  match line {
    :side(side) => "on the {side.parent}'s side"
    :grandparent(grandparent) => "through {names.grandparent(grandparent)}"
  }
}

// For example, "Ada and Cora but not Ben".
pub fn matched_text(cousin: Cousin, names: Names) -> Text {
  matched = listed(siblings_who(:matches, cousin, names))
  unmatched = siblings_who(:differs, cousin, names)
  if unmatched.is_empty() {
    matched
  } else {
    "{matched} but not {listed(unmatched, last_word: "or")}"
  }
}

fn siblings_who(wanted: Comparison, cousin: Cousin, names: Names) -> List<Text> {
  Sibling.all.filter(sibling => cousin.comparison(sibling) == wanted).map(it => names.sibling(it))
}

// Why a cell has its mark. A mark that's weaker than the page is showing isn't given away.
pub fn mark_text(
  mark: Mark?,
  weakest: Basis,
  chromosome: Chromosome,
  index: Int,
  strand: Strand,
  names: Names,
) -> Text {
  found = mark else return "Nothing follows until the clash is mended."
  name = names.grandparent(found.color)
  is_shown = found.basis.is_at_least(weakest)
  match found.basis {
    :painted => "You painted this {name}."
    :forced if is_shown => {
      because = reason_texts(chromosome, index, strand, found.color, names)
      "Must be {name}: {because.join("; ")}."
    }
    :likely if is_shown => "Likely {name}: the other color would take more switches."
    :guessed if is_shown => "Perhaps {name}, but either color takes as few switches."
    :guessed if weakest == :likely => "Open: either color takes as few switches."
    else => "Not painted."
  }
}

// The stretch's own facts are given if they're enough.
fn reason_texts(
  chromosome: Chromosome,
  index: Int,
  strand: Strand,
  forced: Grandparent,
  names: Names,
) -> List<Text> {
  facts = facts_of(chromosome.stretches[index], chromosome.cousins)
  if agreed(allowed(facts), strand) == forced {
    return reasons(facts, strand, forced).map(fact => fact_text(fact, names))
  }

  clues = clues_to_color(chromosome, index, strand, forced).map(clue => clue_text(clue, names))
  [Text("a cousin's segment comes through just one grandparent")] + clues
}

// For example, "Walter with Edith, and then the two sides".
pub fn swap_text(swap: Swap, names: Names) -> Text {
  trades = Side.all.filter(side => swap.trades_within(side)).map(side => {
    "{names.grandparent(side.grandfather())} with {names.grandparent(side.grandmother())}"
  })

  if not swap.sides { return listed(trades) }
  if trades.is_empty() { "the two sides" } else { "{listed(trades)}, and then the two sides," }
}

pub fn savings_text(better: Improvement) -> Text {
  if better.broken > 0 {
    "mend {better.mended} Mb and make {better.broken} Mb clash"
  } else if better.mended > 0 {
    "mend {better.mended} Mb"
  } else {
    "save {better.switches.with_noun("switch", "switches")}"
  }
}

// Whether any cousin on this chromosome tells a side's two grandparents apart. Work that was begun
// from an unchecked file may have a cousin past the end, who tells nothing.
pub fn anchor_text(side: Side, chromosome: Chromosome, names: Names) -> Text {
  (grandfather, grandmother) = (side.grandfather(), side.grandmother())
  apart = "{names.grandparent(grandfather)} from {names.grandparent(grandmother)}"
  cousins = chromosome.cousins.filter(cousin => cousin.from < chromosome.length())
  anchor = cousins.first_where(it => it.line is :grandparent(source) and source.side == side)
  match anchor {
    some(cousin) => "{cousin.name} tells {apart}."
    none => "No cousin here tells {apart}, so their colors could trade places."
  }
}
