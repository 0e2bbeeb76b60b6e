// An ear for the tests.
import math { tau }
import ./tuning { Scale }

// The amplitude of one pitch in a sound that has 48,000 samples a second.
pub fn strength(sound: [F64], hertz: F64) -> F64 {
  var along = 0.0, across = 0.0
  for at, sample in sound {
    window = 1.0 - (tau * F64(at) / F64(sound.size)).cos()
    angle = tau * (hertz * F64(at) / 48000.0).floor_mod(1.0)
    along += window * sample * angle.cos()
    across += window * sample * angle.sin()
  }

  2.0 * along.hypot(across) / F64(sound.size)
}

// How many cents the strongest pitch within a semitone of `hertz` is above it.
pub fn cents_off(sound: [F64], hertz: F64) -> Int {
  var best = 0, best_strength = 0.0
  for cents in -100..=100 by 2 {
    heard = strength(sound, hertz * (F64(cents) / 1200.0).exp2())
    if heard > best_strength {
      best = cents
      best_strength = heard
    }
  }

  best
}

// The pitches of the last chord that are too faint, from 4 to 3.5 seconds before a recording ends.
// The piper's may be 6 dB weaker than the lowest, and any other 12 dB.
pub fn faint_in_last_chord(sound: [i16], scale: Scale) -> List<Text> {
  home = 440.0 * (F64(scale.home - 69) / 12.0).exp2()
  third = if scale is :ember { 1.2 } else { 1.25 }
  ratios = [0.25, 0.375, 0.5, third / 2.0, 0.75, 1.0, third, 1.5, 2.0, 2.0 * third, 3.0, 4.0]
  start = sound.size - 4 * 96_000

  var faint = List<Text>()
  for (side, left, right) in [("left", 1.0, 0.0), ("right", 0.0, 1.0), ("mono", 0.5, 0.5)] {
    heard = List.filled_by(24_000, frame => {
      left * F64(sound[start + 2 * frame]) + right * F64(sound[start + 2 * frame + 1])
    })

    lowest = strength(heard, home * ratios[0])
    expect lowest > 100.0
    for ratio in ratios {
      weaker_db = 20.0 * (lowest / strength(heard, home * ratio)).log10()
      if weaker_db > if ratio == 2.0 { 6.0 } else { 12.0 } {
        faint.push("{side}: {(home * ratio).to_fixed(0)} Hz is {weaker_db.to_fixed(0)} dB down")
      }
    }
  }

  faint
}
