// Tables that have been read, and what bringing them in does to a study.
import fields
import ./analysis { analyze }
import ./chromosome { Chromosome, each_position_has_one_stretch, tidy_ones_are_equal }
import ./cousin_tables { CousinTables, same_segments_again }
import ./family { Pair }
import ./positions { Slack }
import ./segment_table { Table }
import ./sibling_tables { SiblingTables }
import ./study { Study, lengths }

part proofs/intake

pub type Source = siblings(SiblingTables) | cousin(CousinTables)

pub data Intake { source: Source, slack: Slack }

// A chromosome that has a row, counted from 1, and how many of its stretches would clash.
pub data Outcome { chromosome: Int, clashes: Int }

pub Outcome is fields.Fields

pub data Preview { used: Int, skipped: Int, outcomes: List<Outcome> }

fn Intake.tables(self) -> List<Table> {
  match @source {
    :siblings(siblings) => siblings.half + siblings.full
    :cousin(cousin) => cousin.tables.filter_map(given => given)
  }
}

fn Intake.has_row_on(self, index: Int) -> Bool {
  claim result == match @source {
    :siblings(siblings) => any i in 0..3 {
      siblings.half[i].has_row_on(index) or siblings.full[i].has_row_on(index)
    }
    :cousin(cousin) => any i in 0..3 { cousin.tables[i]?.has_row_on(index) == true }
  }

  @tables().any(it => it.has_row_on(index))
}

pub fn Intake.applied(self, study: Study) -> Study {
  claim result.names == study.names
  claim every index, chromosome in study.chromosomes {
    result.chromosomes[index].has_paint_of(chromosome)
      and if @has_row_on(index) {
        result.chromosomes[index] == match @source {
          :siblings(tables) => tables.applied(chromosome, index, @slack)
          :cousin(tables) => tables.applied(chromosome, index, @slack)
        }
      } else {
        result.chromosomes[index] == chromosome
      }
  }

  chromosomes = List.filled_by(lengths.size, index => @applied_to(study.chromosomes[index], index))
  Study { ..study, chromosomes }
}

fn Intake.applied_to(self, chromosome: Chromosome, index: Int) -> Chromosome {
  if not @has_row_on(index) { return chromosome }
  match @source {
    :siblings(tables) => tables.applied(chromosome, index, @slack)
    :cousin(tables) => tables.applied(chromosome, index, @slack)
  }
}

pub fn Intake.preview(self, study: Study) -> Preview {
  var outcomes = List<Outcome>()
  for index, chromosome in @applied(study).chromosomes {
    if @has_row_on(index) {
      outcomes.push(Outcome { chromosome: index + 1, clashes: analyze(chromosome).clash_count() })
    }
  }

  tables = @tables()
  Preview { used: tables.sum(it => it.rows.size), skipped: tables.sum(it => it.skipped), outcomes }
}
