// The one source of sound: a tongue that chops the wind into puffs, at the foot of a pipe.
import math { pi, tau }
import random

pub const frames_per_ms = 48
pub const frames_per_second = frames_per_ms * 1000

// How a reed and its pipe are cut.
pub data Voice {
  buzz_hertz: F64,     // In a full wind, the overtones fall away above this.
  hollow: F64 = 0.0,   // At 1 the tongue swings evenly both ways, and even overtones vanish.
  throat_hertz: F64,   // The pipe rings at this pitch, whatever its note.
  throat: F64 = 1.0,   // How strongly it rings.
  hiss: F64 = 0.03,    // How rough each puff is.
  flutter: F64 = 0.0,  // How far the pitch strays from one puff to the next, as a fraction.
}

pub type Reed {
  voice: Voice,
  eddies: random.Rng,
  turn: F64 = 0.0,  // How far the tongue is through its swing, from 0 to 1.
  stray: F64 = 1.0,
  pressure: F64 = 0.0,
  body: F64 = 0.0,
  throat_low: F64 = 0.0,
  throat_band: F64 = 0.0,
}

// Reeds with different staggers start at different points in their swing, and meet other eddies.
pub fn Reed.new(voice: Voice, stagger: Int) -> Reed {
  var eddies = random.new(stagger)
  turn = eddies.float()
  Reed { voice, eddies, turn }
}

// The gap that the tongue leaves, which averages 1 over a swing. Its nth overtone has the strength
// sharpness^n, so they die out before they can alias.
fn gap(sharpness: F64, cosine: F64) -> F64 {
  (1.0 - sharpness * sharpness) / (1.0 + sharpness * (sharpness - 2.0 * cosine))
}

// Returns the next millisecond of sound, as the pressure glides to `pressure`, from 0 to 1.
// A harder wind snaps the tongue shut more sharply, so it's buzzier as well as louder.
pub fn Reed.blow(edit self, hertz: F64, pressure: F64) -> [F64; frames_per_ms] {
  turns_per_frame = hertz / F64(frames_per_second)
  sharpness = (-hertz / (@voice.buzz_hertz * (0.3 + 0.7 * pressure))).exp()
  body_rate = 1.0 - (-1.5 * tau * turns_per_frame).exp()
  throat_rate = 2.0 * (pi * @voice.throat_hertz / F64(frames_per_second)).sin()
  throat_gain = @voice.throat * (hertz / @voice.throat_hertz).sqrt() * 0.3

  var sound = [0.0; frames_per_ms]
  for frame in 0..frames_per_ms {
    @turn += turns_per_frame * @stray
    if @turn >= 1.0 {
      @turn -= 1.0
      @stray = 1.0 + @voice.flutter * @eddy()
    }

    cosine = (tau * @turn).cos()
    opening = gap(sharpness, cosine)
    tone = opening - 1.0 - @voice.hollow * (gap(sharpness, -cosine) - 1.0)
    puff = tone / (sharpness * (2.0 + 2.0 * @voice.hollow)) + @voice.hiss * opening * @eddy()

    @body += body_rate * (puff - @body)
    @throat_low += throat_rate * @throat_band
    @throat_band += throat_rate * (puff - @throat_low - 0.4 * @throat_band)

    glide = F64(frame + 1) / F64(frames_per_ms)
    wind = @pressure + (pressure - @pressure) * glide
    sound[frame] = wind * (@body + throat_gain * @throat_band)
  }

  @pressure = pressure
  sound
}

fn Reed.eddy(edit self) -> F64 { 2.0 * @eddies.float() - 1.0 }
