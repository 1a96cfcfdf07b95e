// Reads a downloaded study, which may have been edited by hand since.
import json
import unicode
import ./cousin { Cousin, name_problem }
import ./study { Study }

pub data FileError { message: Text }

// The types refuse a file that breaks a rule about sides or stretches. The forms' rules are checked
// here instead, so that work which was begun from an unchecked file can still be read from the
// browser, and be mended.
pub fn read_study(text: Str) -> Study {
  claim succeeds == (json.try_decode<Study>(text) is some(study) and could_be_entered(study))
  claim if succeeds { json.try_decode<Study>(text) == result }

  opened = json.try_decode<Study>(text)
    else fail FileError { message: "That isn't a file from this page, or it's been damaged." }

  if problem_in(opened) is some(problem) {
    fail FileError { message: "That file can't be opened. {problem}" }
  }

  opened
}

pub spec fn could_be_entered(study: Study) -> Bool {
  study.names.trimmed().problem() is none and every chromosome in study.chromosomes {
    every cousin in chromosome.cousins {
      cousin.to <= chromosome.length() and name_problem(unicode.trim(cousin.name)) is none
    }
  }
}

pub fn problem_in(study: Study) -> Text? {
  claim (result is none) == could_be_entered(study)

  if study.names.trimmed().problem() is some(problem) { return problem }
  for index, chromosome in study.chromosomes {
    for cousin in chromosome.cousins {
      if name_problem(unicode.trim(cousin.name)) is not none {
        return "A cousin's name on chromosome {index + 1} is blank or too long."
      }

      if cousin.to > chromosome.length() {
        return "{cousin.name}'s segment runs past the end of chromosome {index + 1}."
      }
    }
  }

  none
}
