// Companies leave some chromosomes' tips untested, so a short blank there needn't be filled.
import ./chromosome { Chromosome }
import ./family { Pair }
import ./stretch { Matches }

part proofs/untested_tips

const longest_tip = 25

// Whether some match isn't entered, other than in an untested tip.
pub fn lacks_matches(chromosome: Chromosome) -> Bool {
  claim result == any position in 0..chromosome.length() {
    not is_in_untested_tip(chromosome, position)
      and any pair: Pair { chromosome.match_at(position, pair) is none }
  }

  megabases = chromosome.matches_by_megabase()
  first = megabases.find_where(has_any_match) else {
    proof blank_is_one_run(chromosome)
    return megabases.size > longest_tip
  }

  last = megabases.find_last_where(has_any_match) else panic("the first has a match")
  proof tips_are_outside(chromosome, first, last)
  first > longest_tip
    or megabases.size - 1 - last > longest_tip
    or megabases[first..=last].any(matches => matches.has(none))
}

fn has_any_match(matches: Matches) -> Bool { matches.any(level => level is not none) }

// The position is in a whole unbroken blank run that reaches an end, and is at most 25 Mb long.
spec fn is_in_untested_tip(chromosome: Chromosome, position: Int) -> Bool {
  length = chromosome.length()
  any from in 0..=position {
    any to in position + 1..=length {
      (from == 0 or to == length)
        and to - from <= 25
        and (every inside in from..to { is_blank_at(chromosome, inside) })
        and (from == 0 or not is_blank_at(chromosome, from - 1))
        and (to == length or not is_blank_at(chromosome, to))
    }
  }
}

spec fn is_blank_at(chromosome: Chromosome, position: Int) -> Bool {
  every pair: Pair { chromosome.match_at(position, pair) is none }
}
