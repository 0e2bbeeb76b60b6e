// Makes breaths and tunes for the tests.
import random
import ./phrases
import ./rows { Row }
import ./score { Breath, Note }
import ./tunes { Strains, Tune }
import ./tuning { Way }

// A breath of a round, with just these notes in it.
pub fn breath_of(notes: List<Note>, blow_ms: Size, way: Way = :outward) -> Breath {
  Breath { scene: :round(:piper, 0, 200), way, blow_ms, still_ms: 100, notes }
}

// A tune is made out of these generated values, since generated rows are seldom of one length.
pub data Sketch { rows: Strains, order_seed: Int }

// A row of another length is cut or repeated to the size of the first.
fn Sketch.strains(self) -> List<Row> {
  first = @rows[0]
  @rows.map(row => {
    if phrases.of(row).steps == phrases.of(first).steps { return row }
    Row.of(List.filled_by(first.size, at => row[at % row.size]))
      else panic("it starts as a row does")
  })
}

// Any order that names every strain within five rounds, which even a light sleeper bears.
fn Sketch.order(self) -> List<Int> {
  var rng = random.new(@order_seed)
  var order = List.filled_by(rng.between(@rows.size, 9), at => {
    if at < @rows.size { at } else { rng.below(@rows.size) }
  })

  early = min(order.size, 5)
  rng.shuffle(edit order[..early])
  order
}

// The row that a round should play.
pub fn Sketch.row_in(self, round: Int) -> Row {
  order = @order()
  @strains()[order[round % order.size]]
}

pub fn Sketch.tune(self) -> Tune {
  tunes.of(@strains(), @order().map(strain => "ABCD"[strain..strain + 1]).join(""))
}
