// A known cousin's matching segment, and what it says about the siblings.
import ./assignment { Assignment, carried }
import ./family { Grandparent, Sibling, Side, Strand }

// How a cousin is related. A first cousin descends from both grandparents on one side, so only the
// side is known. A second cousin descends from the parents of just one grandparent.
pub type Line = side(Side) | grandparent(Grandparent)

// Every way to be related, in the order that the forms offer them.
pub const all_lines: List<Line> = [
  :side(:paternal), :grandparent(:fathers_father), :grandparent(:fathers_mother),
  :side(:maternal), :grandparent(:mothers_father), :grandparent(:mothers_mother),
]

// No two lines have the same name, and it's also the class that gives a line its color.
pub fn Line.name(self) -> Literal {
  match self {
    :side(side) => side.name
    :grandparent(grandparent) => grandparent.name
  }
}

pub fn Line.from_name(name: Str) -> Line? { all_lines.first_where(line => line.name() == name) }

// A sibling who wasn't compared with the cousin tells us nothing, unlike one who doesn't match.
pub table Comparison | label: Str {
  matches            | "Matches"
  differs            | "Doesn't match"
  not_compared       | "Not compared"
}

// Positions are in megabases (Mb), and there's a comparison for each sibling.
pub data Cousin { name: Text, line: Line, from: Int, to: Int, comparisons: [Comparison; 3] }
  where 0 <= from < to and comparisons.has(:matches)

pub const longest_name = 40

// What's wrong with a name that has been trimmed.
pub fn name_problem(name: Str) -> Text? {
  claim (result is none) == (not name.is_empty() and name.char_count() <= longest_name)

  if name.is_empty() { return "Give the cousin a name." }
  if name.char_count() > longest_name {
    return "A name can have at most {longest_name} characters."
  }

  none
}

pub fn Cousin.comparison(self, sibling: Sibling) -> Comparison { @comparisons[Int(sibling)] }

// The segment came down through one grandparent. The siblings who match it have that grandparent
// there, and those who don't have the other one.
pub fn Cousin.allows(self, assignment: Assignment) -> Bool {
  claim result == any source: Grandparent {
    (@line == :grandparent(source) or @line == :side(source.side)) and every sibling: Sibling {
      has_source = carried(assignment, sibling.strand(source.side)) == source
      @comparison(sibling) != (if has_source { :differs } else { :matches })
    }
  }

  match @line {
    :grandparent(source) => @came_through(source, assignment)
    :side(side) => side.grandparents().any(source => @came_through(source, assignment))
  }
}

// Whether this segment keeps a copy from switching at a position, by itself or with another of the
// same name that it meets there.
pub fn Cousin.holds(self, strand: Strand, position: Int, cousins: [Cousin]) -> Bool {
  if not @ties(strand) { return false }
  if position != @from and position != @to { return @from < position < @to }
  cousins.any(other => {
    meets = if position == @to { other.from == position } else { other.to == position }
    meets and other.name == @name and other.ties(strand)
  })
}

// There's no need for a tie when the grandparent is known, since each stretch then forces the color
// by itself.
fn Cousin.ties(self, strand: Strand) -> Bool {
  @line == :side(strand.side) and @comparison(strand.sibling) == :matches
}

fn Cousin.came_through(self, source: Grandparent, assignment: Assignment) -> Bool {
  Sibling.all.all(sibling => {
    has_source = carried(assignment, sibling.strand(source.side)) == source
    match @comparison(sibling) {
      :matches => has_source
      :differs => not has_source
      :not_compared => true
    }
  })
}
