// Why the only untested tips are the blanks before the first match and after the last.
part of untested_tips

proof fn tips_are_outside(chromosome: Chromosome, first: Int, last: Int) {
  require 0 <= first <= last < chromosome.length()
  require not is_blank_at(chromosome, first) and not is_blank_at(chromosome, last)
  require every position in 0..first { is_blank_at(chromosome, position) }
  require every position in last + 1..chromosome.length() { is_blank_at(chromosome, position) }
  claim every position in 0..first { is_in_untested_tip(chromosome, position) == (first <= 25) }
  claim every position in first..=last { not is_in_untested_tip(chromosome, position) }
  claim every position in last + 1..chromosome.length() {
    is_in_untested_tip(chromosome, position) == (chromosome.length() - 1 - last <= 25)
  }
}

proof fn blank_is_one_run(chromosome: Chromosome) {
  require every position in 0..chromosome.length() { is_blank_at(chromosome, position) }
  claim every position in 0..chromosome.length() {
    is_in_untested_tip(chromosome, position) == (chromosome.length() <= 25)
  }
}
