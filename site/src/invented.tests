import ./analysis { analyze }
import ./swap { best_swap }

fn truth_of(index: Int) -> Truth {
  if index == 0 { first_truth() } else { simulated_truth(index) }
}

test "the invented family fits, and every forced color is the one that was inherited" {
  var forced_cells = 0
  for index, given in study().chromosomes {
    chromosome = if index == 1 { given.unpainted() } else { given }
    truth = truth_of(index)
    analysis = analyze(chromosome)
    expect chromosome.length() == lengths[index]
    expect analysis.switches == truth.crossovers.size
    for i, finding in analysis.findings {
      expect not finding.is_clash()
      for strand in Strand.all {
        mark = finding.mark(strand) else continue
        if mark.basis != :forced { continue }
        expect mark.color == carried(truth.at(chromosome.stretches[i].from), strand)
        forced_cells += 1
      }
    }
  }

  expect forced_cells > 100
}

test "only chromosome 2 is painted the wrong way round, and its cousins put it right" {
  for index, chromosome in study().chromosomes {
    expect best_swap(chromosome)?.swap == if index == 1 { some(Swap { sides: true }) } else { none }
  }

  mended = Swap { sides: true }.applied(second())
  for stretch in mended.stretches {
    inherited = truth_of(1).at(stretch.from)
    expect Strand.all.all(strand => stretch.paint_on(strand) == carried(inherited, strand))
  }
}
