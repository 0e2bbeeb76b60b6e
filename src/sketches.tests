// Makes tunes for the tests out of generated values, since generated rows are seldom of one length.
import ./phrases
import ./rows { Row }
import ./tunes { Strains, Tune }

pub data Sketch { rows: Strains }

// A row of another length is cut or repeated to the size of the first.
fn Sketch.strains(self) -> List<Row> {
  first = @rows[0]
  @rows.map(row => {
    if phrases.of(row).steps == phrases.of(first).steps { return row }
    Row.of(List.filled_by(first.size, at => row[at % row.size]))
      else panic("it starts as a row does")
  })
}

// The row that a round should play.
pub fn Sketch.row_in(self, round: Int) -> Row { @strains()[round % @rows.size] }

pub fn Sketch.tune(self) -> Tune { tunes.of(@strains()) }
