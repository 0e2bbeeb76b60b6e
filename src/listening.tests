// An ear for the tests. It has its own numbers, and works out for itself what it should hear.
import math { tau }
import ./tuning { Scale }

const frames_per_ms = 48

// A frame is a left sample and then a right one.
pub const samples_per_ms = 2 * frames_per_ms

// How much of each channel is listened to.
pub data Mix { left: F64, right: F64 }

const left_side = Mix { left: 1.0, right: 0.0 }
const right_side = Mix { left: 0.0, right: 1.0 }
const mono = Mix { left: 0.5, right: 0.5 }

// What a recording sounds like between two times, with one sample for each frame.
pub fn heard(sound: [i16], from_ms: Int, until_ms: Int, mix: Mix = left_side) -> List<F64> {
  sound[from_ms * samples_per_ms..until_ms * samples_per_ms].chunks(2)
    .map(frame => mix.left * F64(frame[0]) + mix.right * F64(frame[1]))
}

// The pitch that's this many cents above another.
pub fn shifted(hertz: F64, cents: Int) -> F64 { hertz * (F64(cents) / 1200.0).exp2() }

// A4 is MIDI note 69.
pub fn home_hertz(scale: Scale) -> F64 { shifted(440.0, 100 * (scale.home - 69)) }

// The home chord's third, as a ratio to the home note. It's minor in the ember scale.
pub fn home_third(scale: Scale) -> F64 {
  if scale is :ember { 1.2 } else { 1.25 }
}

// The amplitude of one pitch in what's heard.
pub fn strength(sound: [F64], hertz: F64) -> F64 {
  var along = 0.0, across = 0.0
  for at, sample in sound {
    window = 1.0 - (tau * F64(at) / F64(sound.size)).cos()
    angle = tau * (hertz * F64(at) / F64(1000 * frames_per_ms)).floor_mod(1.0)
    along += window * sample * angle.cos()
    across += window * sample * angle.sin()
  }

  2.0 * along.hypot(across) / F64(sound.size)
}

// How many cents the strongest pitch within a semitone of `hertz` is above it.
pub fn cents_off(sound: [F64], hertz: F64) -> Int {
  var best = 0, best_strength = 0.0
  for cents in -100..=100 by 2 {
    found = strength(sound, shifted(hertz, cents))
    if found > best_strength {
      best = cents
      best_strength = found
    }
  }

  best
}

// The pitches of the last chord that are too faint, from 4 to 3.5 seconds before a recording ends.
// The piper's may be 6 dB weaker than the lowest, and any other 12 dB.
pub fn faint_in_last_chord(sound: [i16], scale: Scale) -> List<Text> {
  home = home_hertz(scale)
  third = home_third(scale)
  ratios = [0.25, 0.375, 0.5, third / 2.0, 0.75, 1.0, third, 1.5, 2.0, 2.0 * third, 3.0, 4.0]
  end_ms = sound.size / samples_per_ms

  var faint = List<Text>()
  for (side, mix) in [("left", left_side), ("right", right_side), ("mono", mono)] {
    chord = heard(sound, end_ms - 4000, end_ms - 3500, mix)
    lowest = strength(chord, home * ratios[0])
    expect lowest > 100.0
    for ratio in ratios {
      weaker_db = 20.0 * (lowest / strength(chord, home * ratio)).log10()
      if weaker_db > if ratio == 2.0 { 6.0 } else { 12.0 } {
        faint.push("{side}: {(home * ratio).to_fixed(0)} Hz is {weaker_db.to_fixed(0)} dB down")
      }
    }
  }

  faint
}
