// The first two siblings share their father's father, and the last two their mother's mother.
const example: [Grandparent; 6] = [
  :fathers_father, :mothers_father,
  :fathers_father, :mothers_mother,
  :fathers_mother, :mothers_mother,
]

test "an assignment gives back the painting that it was made from" {
  expect Strand.all.map(strand => carried(assignment_of(example), strand)) == example
}

test "siblings match on as many copies as have the same grandparent" {
  expect Pair.all.map(pair => match_of(assignment_of(example), pair)) == [:one, :neither, :one]
  expect Pair.all.map(pair => match_of(0, pair)) == [:both, :both, :both]
}

test "each copy that changes grandparent is one switch" {
  var changed = example
  changed[0] = :fathers_mother
  changed[5] = :mothers_father
  expect switches_between(assignment_of(example), assignment_of(changed)) == 2
  expect switches_between(0, 63) == 6
}
