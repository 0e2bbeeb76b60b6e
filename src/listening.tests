// An ear for the tests.
import math { tau }

// The amplitude of one pitch in a sound that has 48,000 samples a second.
pub fn strength(sound: [F64], hertz: F64) -> F64 {
  var along = 0.0, across = 0.0
  for at, sample in sound {
    window = 1.0 - (tau * F64(at) / F64(sound.size)).cos()
    angle = tau * (hertz * F64(at) / 48000.0).floor_mod(1.0)
    along += window * sample * angle.cos()
    across += window * sample * angle.sin()
  }

  2.0 * along.hypot(across) / F64(sound.size)
}

// How many cents the strongest pitch within a semitone of `hertz` is above it.
pub fn cents_off(sound: [F64], hertz: F64) -> Int {
  var best = 0, best_strength = 0.0
  for cents in -100..=100 by 2 {
    heard = strength(sound, hertz * (F64(cents) / 1200.0).exp2())
    if heard > best_strength {
      best = cents
      best_strength = heard
    }
  }

  best
}
