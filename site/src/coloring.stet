// The colors that the page shows for a chromosome, once it's been chosen how far to fill it in.
import ./analysis { Analysis, Basis, Mark }
import ./family { Strand }

// The marks of one copy, with one for each stretch.
pub fn shown_marks(analysis: Analysis, strand: Strand, weakest: Basis) -> List<Mark?> {
  claim result.size == analysis.findings.size
  claim every i, finding in analysis.findings {
    is_firm_enough = finding.mark(strand) is some(mark) and Int(mark.basis) <= Int(weakest)
    result[i] == if is_firm_enough { finding.mark(strand) } else { none }
  }

  analysis.findings.map(finding => {
    mark = try finding.mark(strand)
    if Int(mark.basis) <= Int(weakest) { some(mark) } else { none }
  })
}

// Whether a copy is seen to change grandparent where this stretch begins.
pub fn switches_at(marks: [Mark?], index: Int) -> Bool {
  index > 0
    and marks[index - 1] is some(before)
    and marks[index] is some(after)
    and before.color != after.color
}
