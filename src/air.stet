// The one supply of air that all open pipes share. Fractions here are in thousandths.
part lemmas/air

import ./score { Breath, Note }

pub const full = 1000

pub type Fraction = Int where 0 <= it <= full

// The air in one millisecond. `crowd` is how many pipes are drawing on it, in thousandths of a
// pipe, since his chest takes a moment to feel one open or close. `calm` is how far his last
// sigh has deepened: a wind that deep lifts every reed up to pitch, and pulls them into step.
pub data Air { wind: Fraction, crowd: Size, calm: Fraction = 0 }

// He can keep this many pipes up to pitch.
const easy_crowd = 3 * full

const max_sag_cents = 170
const lag_ms = 40

// How much of the wind each open pipe gets.
fn share(crowd: Size) -> Fraction { 24 * full * full / (23 * full + max(crowd, full)) }

pub fn Air.pressure(self) -> Fraction { @wind * share(@crowd) / full }

// How flat every open pipe is.
pub fn Air.sag_cents(self) -> Int {
  excess = max(@crowd - easy_crowd, 0)
  max_sag_cents * excess / (excess + 16 * full)
}

// How far a note is from its true pitch.
pub fn Air.bend_cents(self, note: Note) -> Int {
  (note.player.detune - @sag_cents()) * (full - @calm) / full
}

// Rises from nothing at `from` to full at `until`.
fn ramp(now: Int, from: Int, until: Int) -> Fraction {
  if now <= from { 0 } else if now >= until { full } else { full * (now - from) / (until - from) }
}

// How hard he's blowing. It always begins and ends with nothing.
fn wind(breath: Breath, ms: Int) -> Fraction {
  done = ramp(ms, 0, breath.blow_ms)
  arch = 4 * done * (full - done) / full
  strength = match breath.scene {
    :snoring => arch

    // He blows harder as his breath quickens.
    :round(_, _, step_ms) | :panting(step_ms) =>
      820 - 300 * ramp(step_ms, 100, 270) / full + arch / 7
    :gasp => 800 + 200 * done / full
    :sigh => {
      swell = 750 * ramp(done, 0, 30) + 250 * ramp(done, 170, 300)
      fade = full - ramp(done, 680, full)
      swell * fade * fade / (full * full * full)
    }
  }

  strength * min(ramp(ms, 0, 12), ramp(breath.blow_ms - 1 - ms, 0, 25)) / full
}

fn calm(breath: Breath, ms: Int) -> Fraction {
  if breath.scene is :sigh { ramp(ramp(ms, 0, breath.blow_ms), 360, 550) } else { 0 }
}

spec fn open_at(notes: [Note], ms: Int) -> Int { notes.count(note => note.from <= ms < note.until) }

// How many pipes are open in each millisecond for which the wind blows.
fn open_pipes(breath: Breath) -> List<Int> {
  claim result.size == breath.blow_ms
  claim every ms, pipes in result { pipes == open_at(breath.notes, ms) }

  var open = List.filled(breath.blow_ms, 0)
  for note in breath.notes {
    for ms in note.from..min(note.until, breath.blow_ms) { open[ms] += 1 }
  }

  open
}

// The crowd that his chest feels, once this many milliseconds have gone by.
spec fn felt(notes: [Note], elapsed: Int) -> Int {
  claim result >= 0

  if elapsed <= 0 { return 0 }
  before = felt(notes, elapsed - 1)
  before + (1000 * open_at(notes, elapsed - 1) - before) / lag_ms
}

// The air in each millisecond for which the wind blows.
pub fn of(breath: Breath) -> List<Air> {
  claim result.size == breath.blow_ms
  claim every ms, air in result { air.crowd == felt(breath.notes, ms + 1) }
  claim every ms, air in result {
    air.wind == wind(breath, ms) and air.calm == calm(breath, ms)
  }

  // However many pipes are open, the last two fifths of the sigh are in tune.
  claim if breath.scene is :sigh {
    every ms in (3 * breath.blow_ms).ceil_div(5)..breath.blow_ms {
      every note in breath.notes { result[ms].bend_cents(note) == 0 }
    }
  }

  var airs = List<Air>(), crowd = 0
  for ms, pipes in open_pipes(breath) {
    crowd += (pipes * full - crowd) / lag_ms
    airs.push(Air { wind: wind(breath, ms), crowd, calm: calm(breath, ms) })
  }

  airs
}

// What's promised of the air. The steps toward these promises are in lemmas/air.stet.

// Two breaths are alike, except that `many` has always had at least as many pipes open as `few`.
pub proof fn opening_more_never_helps(
  few: Breath,
  many: Breath,
  note: Note,
  ms: Size,
  roomy: Air,
  crowded: Air,
) {
  require few.scene == many.scene, few.blow_ms == many.blow_ms, ms < few.blow_ms
  require every at in 0..=ms { open_at(few.notes, at) <= open_at(many.notes, at) }
  require of(few) returns _, of(few)[ms] == roomy
  require of(many) returns _, of(many)[ms] == crowded
  claim crowded.pressure() <= roomy.pressure()
  claim crowded.bend_cents(note) <= roomy.bend_cents(note)

  // The two airs differ only in the crowd that he feels, which is no smaller in `many`.
  more_pipes_are_felt(few.notes, many.notes, ms + 1)
  a_bigger_crowd_never_helps(roomy, crowded, note)
}

// Eight pipes that have been open for 120 ms sag by three times the 10 cents that the ear can hear.
// Only the sigh can lift them, after its first third.
pub proof fn eight_pipes_sag(breath: Breath, note: Note, ms: Size) {
  require 119 <= ms < breath.blow_ms, breath.scene is not :sigh or 3 * ms <= breath.blow_ms
  require every at in ms - 119..=ms { open_at(breath.notes, at) >= 8 }
  claim if of(breath) returns airs and airs[ms].bend_cents(note) returns bend {
    bend <= note.player.detune - 30
  }

  eight_pipes_are_felt(breath.notes, ms - 119, 120)

  // The crowd that he feels by then is enough.
  if of(breath) returns airs { a_crowd_of_seven_sags(airs[ms], note) }
}

pub proof fn three_pipes_never_sag(breath: Breath, ms: Size) {
  require ms < breath.blow_ms, every at in 0..=ms { open_at(breath.notes, at) <= 3 }
  claim if of(breath) returns airs { airs[ms].sag_cents() == 0 }

  prove every elapsed in 0..=ms + 1 { felt(breath.notes, elapsed) <= 3000 }
}

// However crowded the air is, no pipe droops as far as the next whole tone.
pub proof fn no_pipe_sags_a_tone(air: Air, note: Note) { claim air.bend_cents(note) > -200 }
