// An assignment gives a grandparent to each of the six copies, over one stretch of a chromosome.
import ./family { Grandparent, Match, Pair, Side, Strand }

// It has a bit for each copy, which picks the grandfather or the grandmother on that copy's side.
// So there's no way to write one that puts a grandparent on the wrong side.
pub type Assignment = Int where 0 <= it < assignment_count

pub const assignment_count = 64

pub fn all_assignments() -> List<Assignment> {
  claim every assignment: Assignment { result.has(assignment) }

  List.filled_by(assignment_count, assignment => assignment)
}

pub fn carried(assignment: Assignment, strand: Strand) -> Grandparent {
  // A maternal copy carries only the mother's parents, and a paternal copy only the father's.
  claim result.side == strand.side

  is_grandmother = ((assignment >> Int(strand)) & 1) == 1
  if is_grandmother { strand.side.grandmother() } else { strand.side.grandfather() }
}

// The assignment that gives each copy the grandparent in its place in `painting`. So these 64
// numbers leave out no way of painting the copies.
pub fn assignment_of(painting: [Grandparent; 6]) -> Assignment {
  require every strand in Strand.all { painting[Int(strand)].side == strand.side }
  claim every strand: Strand { carried(result, strand) == painting[Int(strand)] }

  Strand.all.sum(strand => {
    if painting[Int(strand)] == strand.side.grandmother() { 1 << Int(strand) } else { 0 }
  })
}

fn is_shared(assignment: Assignment, pair: Pair, side: Side) -> Bool {
  carried(assignment, pair.one.strand(side)) == carried(assignment, pair.other.strand(side))
}

// How a pair of siblings would match if the assignment were true.
pub fn match_of(assignment: Assignment, pair: Pair) -> Match {
  claim result.copies == Side.all.count(side => {
    carried(assignment, pair.one.strand(side)) == carried(assignment, pair.other.strand(side))
  })

  match (is_shared(assignment, pair, :paternal), is_shared(assignment, pair, :maternal)) {
    (true, true) => :both
    (false, false) => :neither
    else => :one
  }
}

// How many copies change grandparent from one stretch to the next.
pub fn switches_between(left: Assignment, right: Assignment) -> Int {
  claim result == Strand.all.count(strand => carried(left, strand) != carried(right, strand))

  (left ^ right).count_ones()
}

// The copies that can't switch at a boundary, with a bit for each, as in an assignment.
pub type Held = Int where 0 <= it < assignment_count

pub fn has_copy(held: Held, strand: Strand) -> Bool { ((held >> Int(strand)) & 1) == 1 }

// Whether two neighbors give each held copy the same grandparent.
pub fn keeps(held: Held, left: Assignment, right: Assignment) -> Bool {
  claim result == Strand.all.all(strand => {
    not has_copy(held, strand) or carried(left, strand) == carried(right, strand)
  })

  ((left ^ right) & held) == 0
}

pub fn held_of(is_held: [Bool]) -> Held {
  require is_held.size == 6
  claim every strand: Strand { has_copy(result, strand) == is_held[Int(strand)] }
  claim (result == 0) == every strand: Strand { not is_held[Int(strand)] }

  Strand.all.sum(strand => if is_held[Int(strand)] { 1 << Int(strand) } else { 0 })
}
