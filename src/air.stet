// The one supply of air that all open pipes share. Fractions here are in thousandths.
import ./score { Breath, Note }

pub const full = 1000

pub type Fraction = Int where 0 <= it <= full

// The air in one millisecond. `crowd` is how many pipes are drawing on it, in thousandths of a
// pipe, since his chest takes a moment to feel one open or close.
pub data Air { wind: Fraction, crowd: Size }

// He can keep this many pipes up to pitch.
const easy_crowd = 3 * full

const max_sag_cents = 170
const lag_ms = 40

// How much of the wind each open pipe gets.
fn share(crowd: Size) -> Fraction { 12 * full * full / (11 * full + max(crowd, full)) }

pub fn Air.pressure(self) -> Fraction { @wind * share(@crowd) / full }

// How flat every open pipe is.
pub fn Air.sag_cents(self) -> Int {
  excess = max(@crowd - easy_crowd, 0)
  max_sag_cents * excess / (excess + 16 * full)
}

// How far a note is from its true pitch.
pub fn Air.bend_cents(self, note: Note) -> Int { note.player.detune - @sag_cents() }

// How hard he's blowing. It swells in the middle, and begins and ends with nothing.
fn wind(breath: Breath, ms: Int) -> Fraction {
  left_ms = breath.blow_ms - 1 - ms
  arch = 4 * full * ms * left_ms / (breath.blow_ms * breath.blow_ms)
  edge = min(min(ms * full / 12, left_ms * full / 25), full)
  edge * (620 + arch / 4) / full
}

// The air in each millisecond for which the wind blows.
pub fn of(breath: Breath) -> List<Air> {
  var open = List.filled(breath.blow_ms, 0)
  for note in breath.notes {
    for ms in note.from..min(note.until, breath.blow_ms) { open[ms] += 1 }
  }

  var airs = List<Air>(), crowd = 0
  for ms, pipes in open {
    crowd += (pipes * full - crowd) / lag_ms
    airs.push(Air { wind: wind(breath, ms), crowd })
  }

  airs
}
