// Tells the dance in words.
import ./rows { Row, Step }
import ./tuning { Scale, Way }

fn sung(step: Step, scale: Scale, way: Way) -> Text {
  if step is :open(pipe) { scale.note_name(pipe, way) } else { step.sign() }
}

fn columns(title: Str, cells: [Text]) -> Text {
  line = title.pad_end(8) + cells.map(cell => cell.pad_end(4)).join("")
  "{line.trim_end()}\n"
}

// The row, above the notes that it sounds on each breath.
pub fn call_and_answer(row: Row, scale: Scale) -> Text {
  columns("row", row.map(step => step.sign()))
    + columns("call", row.map(step => sung(step, scale, :outward)))
    + columns("answer", row.map(step => sung(step, scale, :inward)))
}
