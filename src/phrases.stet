// Fits a row to a meter, so that it fills one breath.
import ./rows { Row, RowPipe }

// `lilt` is how late the second step of a beat comes, in hundredths of a step.
pub table Meter | steps_per_beat: Int | lilt: Int {
  reel          | 2                   | 14
  jig           | 3                   | 10
}

// A pipe that's open from one step until another.
pub data Tone { pipe: RowPipe, from: Int, until: Int }

pub data Phrase { meter: Meter, steps: Int, tones: List<Tone> }

const min_steps = 8

// A row that doesn't divide into twos or threes holds its last step a little longer, and one
// that's too short for a breath is repeated.
pub fn of(row: Row) -> Phrase {
  var whole_beats = copy row[..]
  if row.size % 2 != 0 and row.size % 3 != 0 { whole_beats.push(:hold) }

  var tones = List<Tone>(), steps = 0
  while steps < min_steps {
    for step in whole_beats {
      match step {
        :open(pipe) => tones.push(Tone { pipe, from: steps, until: steps + 1 })
        :hold => if tones[tones.size - 1].until == steps { tones[tones.size - 1].until += 1 }
        :rest => {}
      }

      steps += 1
    }
  }

  Phrase { meter: if whole_beats.size % 3 == 0 { :jig } else { :reel }, steps, tones }
}

// When a step begins, in hundredths of a step.
pub fn Phrase.onset(self, step: Int) -> Int {
  100 * step + if step % @meter.steps_per_beat == 1 { @meter.lilt } else { 0 }
}

// The first beats of the phrase, for a breath that's too short for all of it.
pub fn Phrase.opening(self, beats: Int) -> Phrase {
  steps = beats * @meter.steps_per_beat
  begun = @tones.filter(tone => tone.from < steps)
  tones = begun.map(tone => Tone { ..tone, until: min(tone.until, steps) })
  Phrase { meter: @meter, steps, tones }
}
