// The study that's open, and the chromosome of it that's being worked on.
import ./analysis { Basis, analyze }
import ./invented

pub var study = invented.study()
pub var chromosome_index = 0

// The weakest basis on which a cell is filled in.
pub var fill = Basis.likely

pub live names = @study.names
pub live chromosome = @study.chromosomes[@chromosome_index]
pub live analysis = analyze(@chromosome)

pub fn open_chromosome(index: Int) { @chromosome_index = index }

pub fn set_fill(weakest: Basis) { @fill = weakest }
