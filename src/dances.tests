import ./rows { Step }
import ./sketches { Sketch }

fn villagers_notes(breath: Breath) -> List<Note> {
  breath.notes.filter(note => villagers.has(note.player))
}

fn players_in(breath: Breath) -> Set<Player> {
  Set.of(villagers_notes(breath).map(note => note.player))
}

fn rounds_of(dance: Dance) -> List<Breath> {
  dance.breaths.filter(breath => breath.scene is :round(_, _, _))
}

test "the piper plays each round's strain, out and then in" (sketch: Sketch, sleep: Sleep) {
  for at, breath in rounds_of(compose(sketch.tune(), :barley, sleep)) {
    typed = sketch.row_in(at / 2).filter(step => step is :open(_))
    expect breath.way == if at % 2 == 0 { Way.outward } else { Way.inward }
    played = breath.notes.filter(note => note.player == :piper)
    expect played.size > 0 and played.size % typed.size == 0
    for number, note in played { expect Step.open(note.pipe) == typed[number % typed.size] }
  }
}

test "each round keeps its players, and opens more pipes than its strain has before" (
  sketch: Sketch,
  sleep: Sleep,
) {
  breaths = rounds_of(compose(sketch.tune(), :barley, sleep))
  expect breaths.size >= 2 * 5
  for at in 2..breaths.size {
    before = players_in(breaths[at - 2])
    now = players_in(breaths[at])
    expect now.has_all(before) and now.size == before.size + 1
    for earlier in 0..=at - 2 {
      if sketch.row_in(earlier / 2) == sketch.row_in(at / 2) {
        expect villagers_notes(breaths[at]).size > villagers_notes(breaths[earlier]).size
      }
    }
  }
}

test "his breaths get shorter, until the dance is racing" (sketch: Sketch, sleep: Sleep) {
  breaths = compose(sketch.tune(), :barley, sleep).breaths
    .filter(breath => breath.scene.step_ms() is not none)
  for at in 1..breaths.size {
    expect breaths[at].length_ms() <= breaths[at - 1].length_ms()
  }

  paces = breaths.filter_map(breath => breath.scene.step_ms())
  expect 2 * paces[paces.size - 1] <= paces[0]
}

test "the dancers pant through the last strain's first two beats, and then its first" (
  sketch: Sketch,
  sleep: Sleep,
) {
  dance = compose(sketch.tune(), :barley, sleep)
  rounds = rounds_of(dance)
  dancers = players_in(rounds[rounds.size - 1])
  row = sketch.row_in(rounds.size / 2 - 1)
  period = if row.size % 2 == 0 or row.size % 3 == 0 { row.size } else { row.size + 1 }
  beat = if period % 3 == 0 { 3 } else { 2 }

  var beats = List<Int>()
  for breath in dance.breaths {
    :panting(step_ms) = breath.scene else continue
    steps = breath.length_ms() / step_ms
    beats.push(steps / beat)

    typed = List.filled_by(steps, at => (at, row.get(at % period) else Step.hold))
    played = breath.notes.filter(note => note.player == :piper)
    expect played.map(note => (note.from / step_ms, Step.open(note.pipe)))
      == typed.filter(((_, step)) => step is :open(_))

    // The children come in a beat late.
    idle = dancers.difference(players_in(breath))
    expect idle.all(player => player == :children and steps == beat)
  }

  beats.dedup()
  expect beats == [2, 1]
}

fn round_count(row: Str, sleep: Sleep) -> Int {
  rounds_of(compose(tunes.parse(row), :barley, sleep)).size / 2
}

expect Sleep.all.map(sleep => round_count("1346-54.", sleep)) == [5, 8, 9]

// It's the racket that wakes him, so he sleeps longer through a quiet row.
expect round_count("1.......", :light) > round_count("12345678", :light)

test "he breathes out and in by turns, and ends with a held breath and a sigh" (
  sketch: Sketch,
  scale: Scale,
  sleep: Sleep,
) {
  breaths = compose(sketch.tune(), scale, sleep).breaths
  for at in 1..breaths.size { expect breaths[at].way != breaths[at - 1].way }

  held = breaths[breaths.size - 2]
  expect held.way == :inward
  expect breaths.count(breath => 4 * breath.still_ms > held.still_ms) == 1
  expect players_in(breaths[breaths.size - 1]).has_all(Set.of(villagers))
}

test "he snores into the dance, and stops as he stirs" (sketch: Sketch, sleep: Sleep) {
  dance = compose(sketch.tune(), :barley, sleep)
  rounds = rounds_of(dance)
  expect dance.breaths[0].notes.all(note => note.player == :snore)
  expect rounds[1].notes.any(note => note.player == :snore)
  expect rounds[rounds.size - 1].notes.all(note => note.player != :snore)
}

test "every note lies within the wind of its breath" (sketch: Sketch, scale: Scale, sleep: Sleep) {
  for breath in compose(sketch.tune(), scale, sleep).breaths {
    expect breath.still_ms > 0
    expect breath.notes.all(note => 0 <= note.from < note.until <= breath.blow_ms)
  }
}

test "the quietest row still sets the deepest sleeper racing" {
  dance = compose(tunes.parse("1" + ".".repeat(each(26, 29, 31))), :barley, :deep)
  expect dance.breaths.first_where(breath => breath.scene is :panting(_))?.scene == :panting(120)
}

test "the noisiest rows get five rounds, and stay well clear of the shortest step" {
  sign = each("1", "-")
  dance = compose(tunes.parse("1" + sign.repeat(each(0..32))), :barley, each(Sleep.all))
  expect rounds_of(dance).size >= 2 * 5
  paces = dance.breaths.filter_map(breath => breath.scene.step_ms())
  expect paces.all(step_ms => step_ms >= 3 * shortest_step_ms)
}

test "a strain that's played in place of another makes its own racket" {
  sleep = each(Sleep.all)
  alone = rounds_of(compose(tunes.parse("1-------"), :barley, sleep))
  mixed = rounds_of(compose(tunes.parse("1------- / 1......."), :barley, sleep))

  // The first two breaths are strain A, and the third has heard only them.
  for at in 0..3 { expect mixed[at].length_ms() == alone[at].length_ms() }
  expect mixed[3].length_ms() > alone[3].length_ms()
}

expect round_count("1....... / 12345678", :light) < round_count("1.......", :light)

test "a strain is refused just if it comes after the last round" {
  sleep = each(Sleep.all)
  before = each(1..9)
  tune = tunes.parse("1346-54. / 8767 6-4.", "A".repeat(before) + "B")
  rounds = round_count("1346-54.", sleep)
  if before < rounds {
    expect rounds_of(compose(tune, :barley, sleep))[2 * before].scene is :round(_, 1, _)
  } else {
    expect compose(tune, :barley, sleep) fails Unheard { strain: 1, rounds }
  }
}

test "of the strains that are never reached, the first by letter is named" {
  tune = tunes.parse("1/2/3/4", "CCCCCCDBA")
  expect compose(tune, :barley, :light) fails Unheard { strain: 0, .. }
}

// The quiet rounds let more players in than the noisy strain would have.
test "a noisy strain after a quiet one stays well clear of the shortest step" {
  size = each(8, 9, 12, 32)
  text = "1" + ".".repeat(size - 1) + "/1" + each("1", "-").repeat(size - 1)
  quiet_rounds = each(1..9)
  tune = tunes.parse(text, "A".repeat(quiet_rounds) + "B".repeat(9 - quiet_rounds))
  dance = compose(tune, :barley, each(Sleep.all)) catch Unheard { rounds, .. } {
    expect 5 <= rounds <= quiet_rounds
    return
  }

  expect rounds_of(dance).size >= 2 * 5
  paces = dance.breaths.filter_map(breath => breath.scene.step_ms())
  expect paces.all(step_ms => step_ms >= 3 * shortest_step_ms)
}
