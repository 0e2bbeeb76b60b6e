import ./dances
import ./ending
import ./giant { Sleep }
import ./listening { cents_off, faint_in_last_chord, strength }
import ./sketches { Sketch }
import ./tunes
import ./tuning { Scale }
import ./village

// The left channel, between two times.
fn heard(sound: [i16], from_ms: Int, until_ms: Int) -> List<F64> {
  frames = (until_ms - from_ms) * 48
  List.filled_by(frames, frame => F64(sound[from_ms * 96 + 2 * frame]))
}

fn breath_of(way: tuning.Way, notes: List<Note>) -> Breath {
  Breath { scene: :round(:piper, 0, 200), way, blow_ms: 500, still_ms: 100, notes }
}

test "one pipe sounds two notes, with silence where the breath turns" {
  // The pipe is never covered, so only the wind can stop it.
  notes: List<Note> = [Note { player: :piper, pipe: 4, from: 0, until: 600 }]
  breaths: List<Breath> = [breath_of(:outward, notes), breath_of(:inward, notes)]
  sound = record(Dance { tuning: Tuning(:barley), breaths })

  expect sound.size == 1200 * 96
  expect cents_off(heard(sound, 200, 400), 440.5) == 0   // A4
  expect cents_off(heard(sound, 800, 1000), 330.4) == 0  // E4
  expect heard(sound, 500, 600).all(sample => sample == 0.0)
  expect heard(sound, 1100, 1200).all(sample => sample == 0.0)
}

expect leveled([0, 5, -10]) == [0, 14_600, -29_200]
expect leveled([0, 0]) == [0, 0]

test "the piper and the twin beat" {
  players: List<village.Player> = [:piper, :twin]
  notes = players.map(player => Note { player, pipe: 4, from: 0, until: 500 })
  sound = record(Dance { tuning: Tuning(:barley), breaths: [breath_of(:outward, notes)] })
  swells = List.filled_by(15, at => strength(heard(sound, 100 + 20 * at, 140 + 20 * at), 442.0))
  expect swells.any(loud => swells.any(soft => loud > 2.5 * soft))
}

test "a big chord pulls a held note flat and soft" {
  // The chord is of other pitches than the piper's A.
  chord = List.filled(7, Note { player: :miller, pipe: 8, from: 400, until: 1000 })
  notes = chord + [Note { player: :piper, pipe: 4, from: 0, until: 1000 }]
  breath = Breath { ..breath_of(:outward, notes), blow_ms: 1000 }
  sound = record(Dance { tuning: Tuning(:barley), breaths: [breath] })

  // The wind is as strong at these two times.
  alone = heard(sound, 150, 350)
  crowded = heard(sound, 650, 850)
  expect cents_off(alone, 440.5) == 0
  expect cents_off(crowded, 440.5) == -40
  expect strength(crowded, 430.4) < 0.8 * strength(alone, 440.5)
}

test "each villager sounds in their own octave, and shares the air" {
  player = each(village.villagers)
  way = each(tuning.Way.all)

  // On both breaths the villager's pipe is an A, and the chord is above it.
  (pipe, above): (tuning.Pipe, tuning.Pipe) = if way is :outward { (4, 8) } else { (3, 1) }
  chord = List.filled(7, Note { player: :larks, pipe: above, from: 400, until: 1000 })
  notes = chord + [Note { player, pipe, from: 0, until: 1000 }]
  breath = Breath { ..breath_of(way, notes), blow_ms: 1000 }
  sound = record(Dance { tuning: Tuning(:barley), breaths: [breath] })

  hertz = 440.5.ldexp(player.octave) * (F64(player.detune) / 1200.0).exp2()
  alone = heard(sound, 150, 350)
  crowded = heard(sound, 650, 850)
  expect strength(alone, hertz) > 500.0
  expect strength(alone, hertz / 2.0) < strength(alone, hertz) / 10.0
  expect cents_off(alone, hertz) == 0
  expect cents_off(crowded, hertz) == -40

  // The pressure falls to 0.77, but the threshers' hiss blurs a measurement by a few hundredths.
  softer = if player is :threshers { 0.85 } else { 0.8 }
  expect strength(crowded, hertz * (-40.0 / 1200.0).exp2()) < softer * strength(alone, hertz)
}

test "even the last note of a crowded round reaches the sound" {
  breath = round_of(dances.compose(tunes.parse("1346-54."), :barley, :deep), :larks, :outward)

  // Another pipe draws the same air, so only its own sound can differ.
  var other = copy breath
  other.notes[other.notes.size - 1].pipe = 1
  expect blown(breath, Tuning(:barley), stagger: 0) != blown(other, Tuning(:barley), stagger: 0)
}

fn round_of(dance: Dance, newcomer: village.Player, way: tuning.Way) -> Breath {
  dance.breaths.first_where(breath => {
    breath.scene is :round(player, _, _) and player == newcomer and breath.way == way
  }) else panic("the dance has no such round")
}

// Sets the two channels against each other so that the twin cancels out, since beating would blur
// the piper's pitch.
fn heard_without_twin(sound: [i16], from_ms: Int, until_ms: Int) -> List<F64> {
  side = village.Player.twin.side
  List.filled_by((until_ms - from_ms) * 48, frame => {
    at = from_ms * 96 + 2 * frame
    F64(sound[at]) * (1.0 + side).sqrt() - F64(sound[at + 1]) * (1.0 - side).sqrt()
  })
}

test "in a real round, the reapers' stamp pulls the piper flat, and the piper recovers" {
  // Pipe 5 is in none of the reapers' chords.
  scale = each(Scale.all)
  way = each(tuning.Way.all)
  dance = dances.compose(tunes.parse("5-------"), scale, :sound)
  breath = round_of(dance, :reapers, way)
  step_ms = breath.length_ms() / 8
  sound = record(Dance { tuning: Tuning(scale), breaths: [breath] })

  // They stamp on the first step and the fifth.
  between = heard_without_twin(sound, 3 * step_ms, 3 * step_ms + 100)
  stamped = heard_without_twin(sound, 4 * step_ms + 140, 4 * step_ms + 240)
  expect cents_off(between, Tuning(scale).hertz(5, way)).abs() <= 4
  expect -46 <= cents_off(stamped, Tuning(scale).hertz(5, way)) <= -34
}

test "any tune has a round whose air sags by 30 cents under the piper" (
  sketch: Sketch,
  sleep: Sleep,
) {
  breath = round_of(dances.compose(sketch.tune(), :barley, sleep), :reapers, :outward)
  airs = air.of(breath)
  expect breath.notes.any(note => {
    note.player == :piper and airs[note.from..note.until].any(now => now.bend_cents(note) <= -30)
  })
}

test "the call is brighter than the answer" {
  // In the barley scale, both of these are A4.
  call = breath_of(:outward, [Note { player: :piper, pipe: 4, from: 0, until: 500 }])
  answer = breath_of(:inward, [Note { player: :piper, pipe: 3, from: 0, until: 500 }])
  sound = record(Dance { tuning: Tuning(:barley), breaths: [call, answer] })
  eighth_overtone = 8.0 * 440.5
  expect strength(heard(sound, 200, 400), eighth_overtone)
    > 2.0 * strength(heard(sound, 800, 1000), eighth_overtone)
}

test "the last chord comes in flat, rises into tune, and dies away" {
  scale = each(Scale.all)
  sound = record(Dance { tuning: Tuning(scale), breaths: [ending.sigh(scale)] })
  home_hertz = 440.0 * (F64(scale.home - 69) / 12.0).exp2()
  expect cents_off(heard(sound, 2900, 3300), 2.0 * home_hertz) < -60

  third = if scale is :ember { 1.2 } else { 1.25 }
  for ratio in [1.0, third, 1.5, 2.0] {
    expect cents_off(heard(sound, 6000, 6400), ratio * home_hertz) == 0
  }

  expect heard(sound, 9500, 9600).all(sample => sample.abs() < 100.0)
  expect heard(sound, 9600, 10_300).all(sample => sample == 0.0)
}

test "every note of the last chord is heard, in every scale" {
  scale = each(Scale.all)
  sound = record(Dance { tuning: Tuning(scale), breaths: [ending.sigh(scale)] })
  expect faint_in_last_chord(sound, scale) == []
}

test "the last chord beats as it comes in, and is steady once it's in tune" {
  scale = each(Scale.all)
  sound = record(Dance { tuning: Tuning(scale), breaths: [ending.sigh(scale)] })
  piper_hertz = 880.0 * (F64(scale.home - 69) / 12.0).exp2()
  expect swell(sound, 2900, piper_hertz * (-80.0 / 1200.0).exp2()) > 2.0
  expect swell(sound, 5800, piper_hertz) < 1.1
}

// How many times stronger a pitch is at its strongest than at its weakest, over half a second.
fn swell(sound: [i16], from_ms: Int, hertz: F64) -> F64 {
  strengths = List
    .filled_by(20, at => {
      strength(heard(sound, from_ms + 20 * at, from_ms + 20 * at + 100), hertz)
    })
    .sorted_by(strong => strong)

  strengths[19] / strengths[0]
}

test "every note of the last chord is heard, after any dance" (
  sketch: Sketch,
  scale: Scale,
  sleep: Sleep,
) {
  set_time_limit(120s)

  // The earlier breaths keep their times, but are quicker to record with their pipes covered.
  var dance = dances.compose(sketch.tune(), scale, sleep)
  for at in 0..dance.breaths.size - 1 { dance.breaths[at].notes.clear() }
  expect faint_in_last_chord(record(dance), scale) == []
}

test "whoever opens a retuned pipe in the dance sounds its new note, and sags" {
  player = each(village.villagers)
  scene: score.Scene = each(:round(:piper, 0, 200), :panting(200))
  chord = List.filled(7, Note { player: :larks, pipe: 8, from: 400, until: 1000 })
  notes = chord + [Note { player, pipe: 4, from: 0, until: 1000 }]
  breath = Breath { ..breath_of(:outward, notes), scene, blow_ms: 1000 }
  var dance = Dance { tuning: Tuning(:barley), breaths: [breath] }
  dance.retune(Map.of_pairs([(4, 67)]))
  sound = record(dance)

  // This G4 is a pure fourth above barley's D4.
  hertz = 391.55.ldexp(player.octave) * (F64(player.detune) / 1200.0).exp2()
  alone = heard(sound, 150, 350)
  expect strength(alone, hertz) > 500.0
  expect strength(alone, hertz / 2.0) < strength(alone, hertz) / 10.0
  expect cents_off(alone, hertz) == 0
  expect cents_off(heard(sound, 650, 850), hertz) == -40
}

test "with every pipe retuned, the snoring, an answer and the ending sound as they did" {
  var dance = dances.compose(tunes.parse("12345678"), each(Scale.all), :light)
  held = dance.breaths.size - 2
  dance.breaths = dance.breaths[..3] + [round_of(dance, :reapers, :inward)] + dance.breaths[held..]
  before = record(dance)

  // No scale has a G#4.
  dance.retune(Map.of([1, 2, 3, 4, 5, 6, 7, 8], pipe => (pipe, 68)))
  expect record(dance) == before
}
