import ./listening { cents_off, strength }
import ./village

// The left channel, between two times.
fn heard(sound: [i16], from_ms: Int, until_ms: Int) -> List<F64> {
  frames = (until_ms - from_ms) * 48
  List.filled_by(frames, frame => F64(sound[from_ms * 96 + 2 * frame]))
}

fn breath_of(way: tuning.Way, notes: List<Note>) -> Breath {
  Breath { way, blow_ms: 500, still_ms: 100, notes }
}

test "one pipe sounds two notes, with silence where the breath turns" {
  // The pipe is never covered, so only the wind can stop it.
  notes: List<Note> = [Note { player: :piper, pipe: 4, from: 0, until: 600 }]
  breaths: List<Breath> = [breath_of(:outward, notes), breath_of(:inward, notes)]
  sound = record(Dance { scale: :barley, breaths })

  expect sound.size == 1200 * 96
  expect cents_off(heard(sound, 200, 400), 440.5) == 0   // A4
  expect cents_off(heard(sound, 800, 1000), 330.4) == 0  // E4
  expect heard(sound, 500, 600).all(sample => sample == 0.0)
  expect heard(sound, 1100, 1200).all(sample => sample == 0.0)
}

expect leveled([0, 5, -10]) == [0, 14_600, -29_200]
expect leveled([0, 0]) == [0, 0]

test "the piper and the twin beat" {
  players: List<village.Player> = [:piper, :twin]
  notes = players.map(player => Note { player, pipe: 4, from: 0, until: 500 })
  sound = record(Dance { scale: :barley, breaths: [breath_of(:outward, notes)] })
  swells = List.filled_by(15, at => strength(heard(sound, 100 + 20 * at, 140 + 20 * at), 442.0))
  expect swells.any(loud => swells.any(soft => loud > 2.5 * soft))
}
