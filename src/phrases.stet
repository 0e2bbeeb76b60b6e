// Fits a row to a meter, so that it fills one breath.
import ./rows { Row, RowPipe, Step }

// `lilt` is how late the second step of a beat comes, in hundredths of a step.
pub table Meter | steps_per_beat: Int | lilt: Int {
  reel          | 2                   | 14
  jig           | 3                   | 10
}

// A pipe that's open from one step until another.
pub data Tone { pipe: RowPipe, from: Int, until: Int }

pub data Phrase { meter: Meter, steps: Int, tones: List<Tone> }

const min_steps = 8

// How many steps go by before the row comes round again.
spec fn period(row: Row) -> Int {
  if row.size % 2 == 0 or row.size % 3 == 0 { row.size } else { row.size + 1 }
}

// How many steps a breath of this row has.
pub spec fn steps_in(row: Row) -> Int {
  match period(row) {
    2 | 4 => 8
    3 => 9
    6 => 12
    else => period(row)
  }
}

// What the row asks for at one step of a breath.
pub spec fn step_at(row: Row, at: Int) -> Step { row.get(at % period(row)) else :hold }

// Whether the row uncovers this pipe at step `from`, and holds it until step `until` and no longer.
pub spec fn asks_for(row: Row, pipe: Int, from: Int, until: Int) -> Bool {
  holds(row, pipe, from, until, steps_in(row))
}

// The same, if the breath were to end after `steps`.
spec fn holds(row: Row, pipe: Int, from: Int, until: Int, steps: Int) -> Bool {
  0 <= from < until <= steps
    and (step_at(row, from) is :open(typed) and typed == pipe)
    and every at in from + 1..until { step_at(row, at) is :hold }
    and (until == steps or step_at(row, until) is not :hold)
}

// Whether these are just the tones that the row asks for in its first `steps`, each once.
spec fn follows(tones: [Tone], row: Row, steps: Int) -> Bool {
  every tone in tones { holds(row, tone.pipe, tone.from, tone.until, steps) }
    and every at in 0..steps {
      if step_at(row, at) is :open(_) {
        any tone in tones { tone.from == at }
      }
    }
    and every later in 0..tones.size {
      every earlier in 0..later { tones[earlier].until <= tones[later].from }
    }
}

pub spec fn Phrase.is_of(self, row: Row) -> Bool {
  @steps == steps_in(row) and follows(@tones, row, @steps)
}

// What the players rely on in a round's phrase, whichever row it's of.
pub spec fn Phrase.is_whole(self) -> Bool {
  @steps >= 8
    and @tones.size > 0
    and @tones[0].from == 0
    and every tone in @tones { 0 <= tone.from < tone.until <= @steps }
}

pub spec fn Phrase.is_melody(self) -> Bool {
  every at in 1..@tones.size { @tones[at - 1].until <= @tones[at].from }
}

// A row that doesn't divide into twos or threes holds its last step a little longer, and one
// that's too short for a breath is repeated.
pub fn of(row: Row) -> Phrase {
  claim result.is_of(row)
  claim result.is_whole()
  claim result.is_melody()

  var whole_beats = copy row[..]
  if row.size % 2 != 0 and row.size % 3 != 0 { whole_beats.push(:hold) }

  var tones = List<Tone>(), steps = 0
  while steps < min_steps {
    invariant steps % period(row) == 0 and 0 <= steps <= steps_in(row)
    invariant follows(tones, row, steps)

    for at, step in whole_beats {
      prove steps % period(row) == at
      match step {
        :open(pipe) => tones.push(Tone { pipe, from: steps, until: steps + 1 })
        :hold => if tones[tones.size - 1].until == steps { tones[tones.size - 1].until += 1 }
        :rest => {}
      }

      steps += 1
    }
  }

  Phrase { meter: if whole_beats.size % 3 == 0 { :jig } else { :reel }, steps, tones }
}

// When a step begins, in hundredths of a step.
pub fn Phrase.onset(self, step: Int) -> Int {
  100 * step + if step % @meter.steps_per_beat == 1 { @meter.lilt } else { 0 }
}

// The first beats of the phrase, for a breath that's too short for all of it.
pub fn Phrase.opening(self, beats: Int) -> Phrase {
  steps = beats * @meter.steps_per_beat
  begun = @tones.filter(tone => tone.from < steps)
  tones = begun.map(tone => Tone { ..tone, until: min(tone.until, steps) })
  Phrase { meter: @meter, steps, tones }
}
