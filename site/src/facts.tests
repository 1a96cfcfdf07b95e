import ./helpers { make_cousin }

fn matches(first_second: Match, first_third: Match, second_third: Match) -> List<Fact> {
  [
    :pair(:first_second, first_second),
    :pair(:first_third, first_third),
    :pair(:second_third, second_third),
  ]
}

fn forced(facts: [Fact]) -> List<Grandparent?> {
  Strand.all.map(strand => agreed(allowed(facts), strand))
}

test "matches alone narrow a stretch down, but force no color" {
  expect allowed([]).size == 64
  expect allowed(matches(:both, :both, :both)).size == 4
  expect allowed(matches(:both, :one, :one)).size == 8
  expect forced(matches(:both, :one, :one)) == [none, none, none, none, none, none]
}

test "some matches are impossible" {
  expect allowed(matches(:both, :both, :one)).is_empty()
  expect allowed(matches(:one, :one, :one)).is_empty()
  expect allowed(matches(:neither, :neither, :neither)).is_empty()
}

test "paint spreads through a full match, and flips through none" {
  facts = matches(:both, :neither, :neither) + [:paint(:first_paternal, :fathers_father)]
  expect forced(facts) == [:fathers_father, none, :fathers_father, none, :fathers_mother, none]
}

test "a second cousin names a grandparent, except for a sibling who wasn't compared" {
  ruth =
    make_cousin("Ruth", :grandparent(:mothers_mother), 0, 10, [:matches, :differs, :not_compared])
  expect forced([:cousin(ruth)]) == [none, :mothers_mother, none, :mothers_father, none, none]
}

test "a first cousin settles which side a half match is on" {
  facts: List<Fact> = [
    :pair(:first_second, :one),
    :paint(:first_paternal, :fathers_father),
    :paint(:first_maternal, :mothers_father),
  ]
  expect forced(facts)[2..4] == [none, none]

  ruth = make_cousin("Ruth", :side(:maternal), 0, 10, [:matches, :matches, :not_compared])
  expect forced(facts + [:cousin(ruth)])[2..4] == [:fathers_mother, :mothers_father]
}

test "a reason leaves out the facts that play no part" {
  paint = Fact.paint(:first_paternal, :fathers_father)
  facts = matches(:both, :one, :one) + [paint, :paint(:third_maternal, :mothers_mother)]
  expect reasons(facts, :second_paternal, :fathers_father) == [:pair(:first_second, :both), paint]
}

test "no fact of a clash can be spared" (facts: List<Fact>) {
  if not allowed(facts).is_empty() { return }
  clash = clashing(facts)
  expect allowed(clash).is_empty()
  for spared in clash {
    expect not allowed(clash.filter(fact => fact != spared)).is_empty()
  }
}
