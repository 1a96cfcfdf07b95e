// Companies leave some chromosomes' tips untested, so a short blank there needn't be filled.
import ./chromosome { Chromosome }
import ./family { Pair }
import ./stretch { Stretch }

const longest_tip = 25

// Whether some match isn't entered, other than in an untested tip.
pub fn lacks_matches(chromosome: Chromosome) -> Bool {
  claim result == any position in 0..chromosome.length() {
    not is_in_untested_tip(chromosome, position)
      and any pair: Pair { chromosome.match_at(position, pair) is none }
  }

  stretches = chromosome.stretches
  first = stretches.find_where(has_any_match) else return chromosome.length() > longest_tip
  last = stretches.find_last_where(has_any_match) else panic("the first has a match")
  stretches[first].from > longest_tip
    or chromosome.length() - stretches[last].to > longest_tip
    or stretches[first..=last].any(stretch => Pair.all.any(pair => stretch.match_for(pair) is none))
}

fn has_any_match(stretch: Stretch) -> Bool {
  Pair.all.any(pair => stretch.match_for(pair) is not none)
}

// The position is in a whole unbroken blank run that reaches an end, and is at most 25 Mb long.
spec fn is_in_untested_tip(chromosome: Chromosome, position: Int) -> Bool {
  length = chromosome.length()
  any from in 0..=position {
    any to in position + 1..=length {
      (from == 0 or to == length)
        and to - from <= 25
        and (every inside in from..to { is_blank_at(chromosome, inside) })
        and (from == 0 or not is_blank_at(chromosome, from - 1))
        and (to == length or not is_blank_at(chromosome, to))
    }
  }
}

spec fn is_blank_at(chromosome: Chromosome, position: Int) -> Bool {
  every pair: Pair { chromosome.match_at(position, pair) is none }
}
