// Who is in the family, and the words that the rest of the page uses for what they share.

pub table Side | parent: Str {
  paternal     | "father"
  maternal     | "mother"
}

pub type Sibling = first | second | third

pub table Grandparent | side: Side | title: Str {
  fathers_father      | :paternal  | "Father's father"
  fathers_mother      | :paternal  | "Father's mother"
  mothers_father      | :maternal  | "Mother's father"
  mothers_mother      | :maternal  | "Mother's mother"
}

// One sibling's copy of a chromosome. The page says "copy", which is a reserved word here.
pub table Strand  | sibling: Sibling | side: Side {
  first_paternal  | :first           | :paternal
  first_maternal  | :first           | :maternal
  second_paternal | :second          | :paternal
  second_maternal | :second          | :maternal
  third_paternal  | :third           | :paternal
  third_maternal  | :third           | :maternal
}

pub table Pair | one: Sibling | other: Sibling {
  first_second | :first       | :second
  first_third  | :first       | :third
  second_third | :second      | :third
}

// On how many of their two copies a pair of siblings match.
pub table Match | copies: Int | label: Str | phrase: Str {
  both          | 2           | "Both"     | "both copies"
  one           | 1           | "One"      | "one copy"
  neither       | 0           | "Neither"  | "neither copy"
}

pub fn Side.grandfather(self) -> Grandparent {
  claim result.side == self

  if self == :paternal { :fathers_father } else { :mothers_father }
}

pub fn Side.grandmother(self) -> Grandparent {
  claim result.side == self and result != @grandfather()

  if self == :paternal { :fathers_mother } else { :mothers_mother }
}

pub fn Side.grandparents(self) -> [Grandparent; 2] { [@grandfather(), @grandmother()] }

pub fn Sibling.strand(self, side: Side) -> Strand {
  claim result.sibling == self and result.side == side

  Strand.all[2 * Int(self) + Int(side)]
}
