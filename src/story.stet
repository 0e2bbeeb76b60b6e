// Tells the dance in words.
import ./rows { Row, Step }
import ./score { Breath, Dance }
import ./tunes { Tune }
import ./tuning { Scale, Tuning, Way }

fn sung(step: Step, tuning: Tuning, way: Way) -> Text {
  if step is :open(pipe) { tuning.note_name(pipe, way) } else { step.sign() }
}

fn columns(title: Str, cells: [Text]) -> Text {
  line = title.pad_end(8) + cells.map(cell => cell.pad_end(4)).join("")
  "{line.trim_end()}\n"
}

// The row, above the notes that it sounds on each breath.
fn call_and_answer(heading: Str, row: Row, tuning: Tuning) -> Text {
  columns(heading, row.map(step => step.sign()))
    + columns("call", row.map(step => sung(step, tuning, :outward)))
    + columns("answer", row.map(step => sung(step, tuning, :inward)))
}

pub fn title(tune: Tune, seed: Int?, scale: Scale) -> Text {
  dance = "A harvest {tune.meter().name} in the {scale.name} scale"
  if seed is some(number) { "{dance}, from seed {number}" } else { dance }
}

fn clock(ms: Int) -> Text { "{ms / 60_000}:{(ms / 1000 % 60).zero_pad(2)}" }

// What there is to tell as a breath begins, if it begins something.
fn news(breath: Breath, before: Breath?, tune: Tune) -> Text? {
  match breath.scene {
    :snoring if before is none => "The giant snores."
    :round(newcomer, strain, step_ms) if breath.way is :outward => {
      purpose = if tune.strains.size > 1 { " for strain {tunes.letter(strain)}" } else { "" }
      pace = 60_000 / (step_ms * tune.meter().steps_per_beat)
      "Enter {newcomer.title}{purpose}, at {pace} beats a minute."
    }
    :panting(_) if before?.scene is some(:round(_, _, _)) =>
      "He stirs and pants, and the dance races."
    :gasp => "He draws one enormous breath, and holds it."
    :sigh => "He sighs, and the whole village plays the last chord."
    else => none
  }
}

pub fn tell(tune: Tune, seed: Int?, dance: Dance) -> Text {
  var told = "{title(tune, seed, dance.tuning.scale)}\n\n"
  for strain, row in tune.strains {
    heading = if tune.strains.size > 1 { "row {tunes.letter(strain)}" } else { "row" }
    told.add("{call_and_answer(heading, row, dance.tuning)}\n")
  }

  for at, breath in dance.breaths {
    if news(breath, dance.breaths.get(at - 1), tune) is some(line) {
      told.add("{clock(dance.start_ms(at))}  {line}\n")
    }
  }

  told + "{clock(dance.length_ms())}  He sleeps on."
}

expect clock(61_999) == "1:01"
