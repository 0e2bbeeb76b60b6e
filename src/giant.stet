// How the racket stirs him, and how that quickens his breath.
import ./score { Breath, Note }

// `bears` is how much racket he can sleep through, in all.
pub table Sleep | bears: Int {
  light         | 2600
  sound         | 5200
  deep          | 7200
}

// The length of a step of the dance while nothing has stirred him.
pub const slowest_step_ms = 270

pub type Giant { sleep: Sleep, pub readonly stir: Size = 0 }

pub fn Giant.new(sleep: Sleep) -> Giant { Giant { sleep } }

// The dancers take their pace from his breath. It has more than doubled when he can bear no more.
pub fn Giant.step_ms(self) -> Int {
  claim 0 <= result <= slowest_step_ms
  claim if @is_waking() { 2 * result <= slowest_step_ms }

  4 * slowest_step_ms * @sleep.bears / (4 * @sleep.bears + 5 * @stir)
}

pub fn Giant.is_snoring(self) -> Bool { 5 * @stir < @sleep.bears }

pub fn Giant.is_waking(self) -> Bool { @stir >= @sleep.bears }

pub fn Giant.hear(edit self, racket: Size) {
  claim @stir == old @stir + racket
  claim @step_ms() <= (old self).step_ms()

  @stir += racket
}

// Takes him to the edge of waking, however little he has heard.
pub fn Giant.startle(edit self) {
  claim @is_waking() and @step_ms() <= (old self).step_ms()

  @stir = max(@stir, @sleep.bears)
}

pub spec fn open_ms(notes: [Note]) -> Int { notes.sum(note => note.until - note.from) }

// How many pipes are open in a breath, on average, in hundredths.
pub fn racket(breath: Breath) -> Size {
  claim if open_ms(breath.notes) <= 3 * breath.blow_ms { result <= 300 }

  100 * breath.notes.sum(note => note.until - note.from) / breath.blow_ms
}

test "racket quickens his breath, and wakes a light sleeper first" {
  var light = Giant(:light), deep = Giant(:deep)
  expect light.step_ms() == 270 and deep.step_ms() == 270

  light.hear(2600)
  deep.hear(2600)
  expect light.is_waking() and light.step_ms() == 120
  expect not deep.is_waking() and deep.step_ms() == 186
}
