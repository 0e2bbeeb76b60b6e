// Blows each breath through its reeds, and mixes them.
import ./air { Air }
import ./reed { Reed, frames_per_ms }
import ./score { Breath, Dance, Note }
import ./tuning { Scale, Tuning }

// Samples come in pairs, left and then right.
const samples_per_ms = 2 * frames_per_ms

// The loudest sample of every recording, which is 1 dB below the most that 16 bits hold.
pub const ceiling = 29_200

// How long a reed takes to die away once its pipe is covered.
const ring_ms = 60

// A reed begins a little flat, until it's in full swing.
const scoop_cents = 25.0

fn play(edit mix: [F64], note: Note, hertz: F64, edit tongue: Reed, airs: [Air]) {
  left = note.player.level * (1.0 - note.player.side).sqrt()
  right = note.player.level * (1.0 + note.player.side).sqrt()

  var swing = 0.0, scoop = scoop_cents
  for ms in note.from..min(note.until + ring_ms, airs.size) {
    // A low reed is heavy, and slow to speak.
    rise = 1.0 / (4.0 + 1500.0 / hertz)
    if ms < note.until { swing += (1.0 - swing) * rise } else { swing *= 0.88 }
    scoop -= scoop * rise

    bent = hertz * ((F64(airs[ms].bend_cents(note)) - scoop) / 1200.0).exp2()
    pressure = swing * F64(airs[ms].pressure()) / F64(air.full)
    for frame, sample in tongue.blow(bent, pressure) {
      at = ms * samples_per_ms + 2 * frame
      mix[at] += left * sample
      mix[at + 1] += right * sample
    }
  }
}

// The sound of the part of a breath in which the wind blows, at no particular level.
// `stagger` decides where in its swing each reed starts, and how its hiss and flutter go. It has
// nothing to do with the user's seed, which only chooses the strains and the scale.
fn blown(breath: Breath, tuning: Tuning, stagger: Int) -> List<i32> {
  claim result.size == breath.blow_ms * samples_per_ms
  claim play.calls.size == breath.notes.size

  airs = air.of(breath)
  var mix = List.filled(breath.blow_ms * samples_per_ms, 0.0)
  for number, note in breath.notes {
    // A breath in is duller than a breath out, so the call is the brighter of the two.
    var voice = note.player.voice()
    if breath.way is :inward { voice.buzz_hertz *= 0.55 }

    hertz = tuning.hertz(note.pipe, breath.way).ldexp(note.player.octave)
    var tongue = Reed(voice, stagger + number)
    play(edit mix, note, hertz, edit tongue, airs)
  }

  mix.map(sample => i32((sample * 1e6).to_int() else panic("a reed's sound is finite")))
}

// Once the last chord is in tune its reeds no longer drift, so those that share a pitch or an
// overtone can cancel for as long as it lasts. These staggers were found by search. They leave
// every note strong, without a high peak that would turn the whole dance down.
// If the sigh or a voice changes, try others until the tests pass, as about one in four will.
table sigh_stagger(scale: Scale) -> Int {
  :barley => 499
  :rye    => 11
  :moon   => 540
  :ember  => 21
}

// Any other breath's stagger is its place in the recording. That differs for each, so no two start
// their reeds alike, and it depends only on the dance, so the same dance makes the same file.
fn stagger_of(breath: Breath, scale: Scale, samples_before: Size) -> Int {
  if breath.scene is :sigh { sigh_stagger(scale) } else { samples_before }
}

spec fn is_loudest(sample: i32, sound: [i32]) -> Bool {
  sample != 0 and every other in sound { Int(other).abs() <= Int(sample).abs() }
}

// Scales a sound so that its loudest sample is at the ceiling.
fn leveled(sound: [i32]) -> List<i16> {
  claim result.size == sound.size
  claim every at in 0..sound.size {
    if sound[at] == 0 { result[at] == 0 }
  }

  claim every sample in result { -ceiling <= sample <= ceiling }

  // Clipping would keep to that range too, but by flattening quieter samples against the ceiling.
  claim every at in 0..sound.size {
    (Int(result[at]).abs() == ceiling) == is_loudest(sound[at], sound)
  }

  var peak = 1
  for at, sample in sound {
    invariant peak == 1 or any earlier in 0..at { Int(sound[earlier]).abs() == peak }

    peak = max(peak, Int(sample).abs())
  }

  sound.map(sample => scaled(sample, peak))
}

fn scaled(sample: i32, peak: Int) -> i16 {
  proved require peak >= 1 and Int(sample).abs() <= peak
  claim Int(result).abs() <= ceiling and (sample != 0 or result == 0)
  claim (Int(result).abs() == ceiling) == (Int(sample).abs() == peak)

  i16(Int(sample) * ceiling / peak)
}

spec fn samples_in(breaths: [Breath]) -> Int {
  96 * breaths.sum(breath => breath.blow_ms + breath.still_ms)
}

// Whether the sample at `at` comes after one breath has stopped blowing, and before the next.
spec fn is_still(breaths: [Breath], at: Int) -> Bool {
  last = breaths.last() else return false
  earlier = breaths[..breaths.size - 1]
  start = samples_in(earlier)
  if at < start { is_still(earlier, at) } else { at >= start + 96 * last.blow_ms }
}

pub fn record(dance: Dance) -> List<i16> {
  claim before blown(breath, tuning, _) { tuning == dance.tuning_in(breath.scene) }

  // Nothing but the scale decides how the sigh sounds, so the tests can listen to every one.
  claim before blown(breath, _, stagger) {
    if breath.scene is :sigh { stagger == sigh_stagger(dance.tuning.scale) }
  }

  claim result.size == samples_in(dance.breaths)
  claim every at in 0..result.size {
    if is_still(dance.breaths, at) { result[at] == 0 }
  }

  // No sample is louder than 1 dB below full scale. This doesn't name `ceiling`, which it checks.
  claim every sample in result { -29_200 <= sample <= 29_200 }

  var sound = List<i32>()
  for done, breath in dance.breaths {
    invariant sound.size == samples_in(dance.breaths[..done])
    invariant every at in 0..sound.size {
      if is_still(dance.breaths[..done], at) { sound[at] == 0 }
    }

    stagger = stagger_of(breath, dance.tuning.scale, samples_before: sound.size)
    sound.extend(blown(breath, dance.tuning_in(breath.scene), stagger))
    sound.grow_by(breath.still_ms * samples_per_ms, 0)
  }

  leveled(sound)
}
