import ./invented

// Why the invented family's file is refused, once a part of it has been replaced.
fn refusal(part: Str, replacement: Str) -> Text? {
  good = json.encode(invented.study())
  expect good.contains(part)
  _ = read_study(good.replace(part, replacement)) catch error {
    return error.message.replace("That file can't be opened. ", "")
  }

  none
}

test "the page's own families open as they were" {
  for study in [invented.study(), Study.blank()] { expect read_study(json.encode(study)) == study }
}

test "a cousin's segment has to be on the chromosome" {
  ruth = `"from":146,"to":175,"comparisons"`
  past = "Ruth Hale's segment runs past the end of chromosome 1."
  expect refusal(ruth, `"from":300,"to":400,"comparisons"`) == past
  expect refusal(ruth, `"from":146,"to":250,"comparisons"`) == past
  expect refusal(ruth, `"from":146,"to":249,"comparisons"`) is none
}

test "names are held to the forms' rules" {
  expect refusal(`"Ben"`, each(`""`, `" "`)) == "Everyone needs a name."
  expect refusal(`"Edith"`, `""`) == "Everyone needs a name."
  expect refusal(`"Cora"`, each(`"Ada"`, `"Ada "`)) == "Two siblings have the same name."
  expect refusal(`"Inés"`, `"Walter"`) == "Two grandparents have the same name."
  expect refusal(`"Ben"`, `"Walter"`) is none
}

test "a name can be as long as its field allows, and no longer" {
  expect refusal("Ben", "é".repeat(20)) is none and refusal("Lucía Soler", "é".repeat(40)) is none
  expect refusal(each("Ben", "Edith"), "é".repeat(21)) == "A name can have at most 20 characters."
  expect refusal("Lucía Soler", each(" ", "é".repeat(41)))
    == "A cousin's name on chromosome 1 is blank or too long."
}
