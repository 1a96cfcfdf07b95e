import ./analysis { analyze }

fn truth_of(index: Int) -> Truth {
  if index == 0 { first_truth() } else { simulated_truth(index) }
}

test "nothing in the invented family clashes, and every forced color is the one that was inherited" {
  var forced_cells = 0
  for index, chromosome in study().chromosomes {
    truth = truth_of(index)
    analysis = analyze(chromosome)
    expect chromosome.length() == lengths[index]
    expect analysis.switches == truth.crossovers.size
    for i, finding in analysis.findings {
      expect not finding.is_clash()
      for strand in Strand.all {
        mark = finding.mark(strand) else continue
        if mark.basis != :forced { continue }
        expect mark.color == carried(truth.at(chromosome.stretches[i].from), strand)
        forced_cells += 1
      }
    }
  }

  expect forced_cells > 100
}
