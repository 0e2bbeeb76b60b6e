// Blows each breath through its reeds, and mixes them.
import ./reed { Reed, frames_per_ms }
import ./score { Breath, Dance, Note }
import ./tuning { Scale }

// Samples come in pairs, left and then right.
const samples_per_ms = 2 * frames_per_ms

// The loudest sample of every recording, which is 1 dB below the most that 16 bits hold.
pub const ceiling = 29_200

// How long a reed takes to die away once its pipe is covered.
const ring_ms = 60

// How hard he's blowing, from 0 to 1. It rises from nothing and falls back to nothing.
fn wind(breath: Breath, ms: Int) -> F64 { F64(min(min(ms, breath.blow_ms - 1 - ms), 25)) / 25.0 }

fn play(edit mix: [F64], note: Note, breath: Breath, scale: Scale, seed: Int) {
  // A breath in is duller than a breath out, so the call is the brighter of the two.
  player = note.player
  var voice = player.voice()
  if breath.way is :inward { voice.buzz_hertz *= 0.55 }

  var tongue = Reed(voice, seed), swing = 0.0
  octaves = F64(player.octave) + F64(player.detune) / 1200.0
  hertz = scale.hertz(note.pipe, breath.way) * octaves.exp2()
  left = player.level * (1.0 - player.side).sqrt()
  right = player.level * (1.0 + player.side).sqrt()

  for ms in note.from..min(note.until + ring_ms, breath.blow_ms) {
    // A low reed is heavy, and slow to speak.
    if ms < note.until { swing += (1.0 - swing) / (4.0 + 1500.0 / hertz) } else { swing *= 0.88 }

    for frame, sample in tongue.blow(hertz, swing * wind(breath, ms)) {
      at = ms * samples_per_ms + 2 * frame
      mix[at] += left * sample
      mix[at + 1] += right * sample
    }
  }
}

// The sound of the part of a breath in which the wind blows, at no particular level.
fn blown(breath: Breath, scale: Scale, seed: Int) -> List<i32> {
  var mix = List.filled(breath.blow_ms * samples_per_ms, 0.0)
  for number, note in breath.notes { play(edit mix, note, breath, scale, seed + number) }
  mix.map(sample => i32((sample * 1e6).to_int() else panic("a reed's sound is finite")))
}

// Scales a sound so that its loudest sample is at the ceiling.
fn leveled(sound: [i32]) -> List<i16> {
  var peak = 1
  for sample in sound { peak = max(peak, Int(sample).abs()) }
  sound.map(sample => i16(Int(sample) * ceiling / peak))
}

pub fn record(dance: Dance) -> List<i16> {
  var sound = List<i32>()
  for breath in dance.breaths {
    sound.extend(blown(breath, dance.scale, seed: sound.size))
    sound.grow_by(breath.still_ms * samples_per_ms, 0)
  }

  leveled(sound)
}
