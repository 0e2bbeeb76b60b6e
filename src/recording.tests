import ./dances
import ./ending
import ./giant { Sleep }
import ./listening { Mix, cents_off, faint_in_last_chord, heard, home_hertz, shifted, strength }
import ./sketches { Sketch, breath_of }
import ./tunes
import ./tuning { Pipe, Scale, Way }
import ./village { Player }

fn recorded(breaths: List<Breath>, scale: Scale = :barley) -> List<i16> {
  record(Dance { tuning: Tuning(scale), breaths })
}

fn round_of(dance: Dance, newcomer: Player, way: Way) -> Breath {
  dance.breaths.first_where(breath => {
    breath.scene is :round(player, _, _) and player == newcomer and breath.way == way
  }) else panic("the dance has no such round")
}

// A player holds a pipe for a second, and after 400 ms the crowd opens seven of another.
fn held_under_chord(held: (Player, Pipe), crowd: (Player, Pipe), way: Way = :outward) -> Breath {
  chord = List.filled(7, Note { player: crowd.0, pipe: crowd.1, from: 400, until: 1000 })
  breath_of(chord + [Note { player: held.0, pipe: held.1, from: 0, until: 1000 }], 1000, way)
}

// Such a breath, before the chord and under it. The wind is as strong at these two times.
fn alone_and_crowded(sound: [i16]) -> (List<F64>, List<F64>) {
  (heard(sound, 150, 350), heard(sound, 650, 850))
}

// Where a player sounds the pipe that has this pitch for the piper.
fn hertz_for(player: Player, piper_hertz: F64) -> F64 {
  shifted(piper_hertz.ldexp(player.octave), player.detune)
}

// Expects the held note to have this pitch, and not the one an octave below, and then to sag.
fn expect_held_at(sound: [i16], hertz: F64) {
  (alone, crowded) = alone_and_crowded(sound)
  expect strength(alone, hertz) > 500.0
  expect strength(alone, hertz / 2.0) < strength(alone, hertz) / 10.0
  expect cents_off(alone, hertz) == 0
  expect cents_off(crowded, hertz) == -40
}

test "one pipe sounds two notes, with silence where the breath turns" {
  // The pipe is never covered, so only the wind can stop it.
  notes: List<Note> = [Note { player: :piper, pipe: 4, from: 0, until: 600 }]
  sound = recorded([breath_of(notes, 500, :outward), breath_of(notes, 500, :inward)])

  expect sound.size == 1200 * listening.samples_per_ms
  expect cents_off(heard(sound, 200, 400), 440.5) == 0   // A4
  expect cents_off(heard(sound, 800, 1000), 330.4) == 0  // E4
  expect heard(sound, 500, 600).all(sample => sample == 0.0)
  expect heard(sound, 1100, 1200).all(sample => sample == 0.0)
}

expect leveled([0, 5, -10]) == [0, 14_600, -29_200]
expect leveled([0, 0]) == [0, 0]

test "the piper and the twin beat" {
  players: List<Player> = [:piper, :twin]
  notes = players.map(player => Note { player, pipe: 4, from: 0, until: 500 })
  sound = recorded([breath_of(notes, 500)])
  swells = List.filled_by(15, at => strength(heard(sound, 100 + 20 * at, 140 + 20 * at), 442.0))
  expect swells.any(loud => swells.any(soft => loud > 2.5 * soft))
}

test "a big chord pulls a held note flat and soft" {
  // The chord is of other pitches than the piper's A.
  sound = recorded([held_under_chord((:piper, 4), crowd: (:miller, 8))])
  (alone, crowded) = alone_and_crowded(sound)
  expect cents_off(alone, 440.5) == 0
  expect cents_off(crowded, 440.5) == -40
  expect strength(crowded, 430.4) < 0.8 * strength(alone, 440.5)
}

test "each villager sounds in their own octave, and shares the air" {
  player = each(village.villagers)
  way = each(Way.all)

  // On both breaths the villager's pipe is an A, and the chord is above it.
  (pipe, above): (Pipe, Pipe) = if way is :outward { (4, 8) } else { (3, 1) }
  sound = recorded([held_under_chord((player, pipe), crowd: (:larks, above), way)])
  hertz = hertz_for(player, 440.5)
  expect_held_at(sound, hertz)

  // The pressure falls to 0.77, but the threshers' hiss blurs a measurement by a few hundredths.
  softer = if player is :threshers { 0.85 } else { 0.8 }
  (alone, crowded) = alone_and_crowded(sound)
  expect strength(crowded, shifted(hertz, -40)) < softer * strength(alone, hertz)
}

test "even the last note of a crowded round reaches the sound" {
  breath = round_of(dances.compose(tunes.parse("1346-54."), :barley, :deep), :larks, :outward)

  // Another pipe draws the same air, so only its own sound can differ.
  var other = copy breath
  other.notes[other.notes.size - 1].pipe = 1
  expect blown(breath, Tuning(:barley), stagger: 0) != blown(other, Tuning(:barley), stagger: 0)
}

// Sets the two channels against each other so that the twin cancels out, since beating would blur
// the piper's pitch.
const without_twin = Mix {
  left: (1.0 + Player.twin.side).sqrt(),
  right: -(1.0 - Player.twin.side).sqrt(),
}

test "in a real round, the reapers' stamp pulls the piper flat, and the piper recovers" {
  // Pipe 5 is in none of the reapers' chords.
  scale = each(Scale.all)
  way = each(Way.all)
  dance = dances.compose(tunes.parse("5-------"), scale, :sound)
  breath = round_of(dance, :reapers, way)
  step_ms = breath.length_ms() / 8
  sound = recorded([breath], scale)

  // They stamp on the first step and the fifth.
  between = heard(sound, 3 * step_ms, 3 * step_ms + 100, without_twin)
  stamped = heard(sound, 4 * step_ms + 140, 4 * step_ms + 240, without_twin)
  expect cents_off(between, Tuning(scale).hertz(5, way)).abs() <= 4
  expect -46 <= cents_off(stamped, Tuning(scale).hertz(5, way)) <= -34
}

test "any tune has a round whose air sags by 30 cents under the piper" (
  sketch: Sketch,
  sleep: Sleep,
) {
  breath = round_of(dances.compose(sketch.tune(), :barley, sleep), :reapers, :outward)
  airs = air.of(breath)
  expect breath.notes.any(note => {
    note.player == :piper and airs[note.from..note.until].any(now => now.bend_cents(note) <= -30)
  })
}

test "the call is brighter than the answer" {
  // In the barley scale, both of these are A4.
  call = breath_of([Note { player: :piper, pipe: 4, from: 0, until: 500 }], 500, :outward)
  answer = breath_of([Note { player: :piper, pipe: 3, from: 0, until: 500 }], 500, :inward)
  sound = recorded([call, answer])
  eighth_overtone = 8.0 * 440.5
  expect strength(heard(sound, 200, 400), eighth_overtone)
    > 2.0 * strength(heard(sound, 800, 1000), eighth_overtone)
}

test "the last chord comes in flat, rises into tune, and dies away" {
  scale = each(Scale.all)
  sound = recorded([ending.sigh(scale)], scale)
  expect cents_off(heard(sound, 2900, 3300), 2.0 * home_hertz(scale)) < -60

  for ratio in [1.0, listening.home_third(scale), 1.5, 2.0] {
    expect cents_off(heard(sound, 6000, 6400), ratio * home_hertz(scale)) == 0
  }

  expect heard(sound, 9500, 9600).all(sample => sample.abs() < 100.0)
  expect heard(sound, 9600, 10_300).all(sample => sample == 0.0)
}

test "every note of the last chord is heard, in every scale" {
  scale = each(Scale.all)
  sound = recorded([ending.sigh(scale)], scale)
  expect faint_in_last_chord(sound, scale) == []
}

test "the last chord beats as it comes in, and is steady once it's in tune" {
  scale = each(Scale.all)
  sound = recorded([ending.sigh(scale)], scale)
  piper_hertz = 2.0 * home_hertz(scale)
  expect swell(sound, 2900, shifted(piper_hertz, -80)) > 2.0
  expect swell(sound, 5800, piper_hertz) < 1.1
}

// How many times stronger a pitch is at its strongest than at its weakest, over half a second.
fn swell(sound: [i16], from_ms: Int, hertz: F64) -> F64 {
  strengths = List
    .filled_by(20, at => {
      strength(heard(sound, from_ms + 20 * at, from_ms + 20 * at + 100), hertz)
    })
    .sorted_by(strong => strong)

  strengths[19] / strengths[0]
}

test "every note of the last chord is heard, after any dance" (
  sketch: Sketch,
  scale: Scale,
  sleep: Sleep,
) {
  set_time_limit(120s)

  // The earlier breaths keep their times, but are quicker to record with their pipes covered.
  var dance = dances.compose(sketch.tune(), scale, sleep)
  for at in 0..dance.breaths.size - 1 { dance.breaths[at].notes.clear() }
  expect faint_in_last_chord(record(dance), scale) == []
}

test "whoever opens a retuned pipe in the dance sounds its new note, and sags" {
  player = each(village.villagers)
  scene: score.Scene = each(:round(:piper, 0, 200), :panting(200))
  breath = Breath { ..held_under_chord((player, 4), crowd: (:larks, 8)), scene }
  var dance = Dance { tuning: Tuning(:barley), breaths: [breath] }
  dance.retune(Map.of_pairs([(4, 67)]))

  // This G4 is a pure fourth above barley's D4.
  expect_held_at(record(dance), hertz_for(player, 391.55))
}

test "with every pipe retuned, the snoring, an answer and the ending sound as they did" {
  var dance = dances.compose(tunes.parse("12345678"), each(Scale.all), :light)
  held = dance.breaths.size - 2
  dance.breaths = dance.breaths[..3] + [round_of(dance, :reapers, :inward)] + dance.breaths[held..]
  before = record(dance)

  // No scale has a G#4.
  dance.retune(Map.of([1, 2, 3, 4, 5, 6, 7, 8], pipe => (pipe, 68)))
  expect record(dance) == before
}
