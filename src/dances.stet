// Turns a row into a whole dance.
import ./ending
import ./giant { Giant, Sleep }
import ./parts
import ./phrases { Phrase }
import ./rows { Row }
import ./score { Breath, Dance, Note, Scene }
import ./tuning { Scale, Way, root_pipe }
import ./village { Player, villagers }

// As he pants, each breath has room for only this many beats of the phrase.
const pants = [2, 2, 2, 2, 2, 2, 1, 1, 1, 1, 1, 1, 1, 1, 1]

// The breath turns within the last step, so that the dancers keep their beat.
fn danced(phrase: Phrase, players: [Player], scene: Scene, way: Way) -> Breath {
  claim result.scene == scene
  claim scene.step_ms() is some(pace) and result.blow_ms + result.still_ms == phrase.steps * pace

  step_ms = scene.step_ms() else panic("only rounds and pants are danced")
  still_ms = step_ms / 3
  blow_ms = phrase.steps * step_ms - still_ms
  var notes = List<Note>()
  for player in players {
    for note in parts.of(player, phrase) {
      from = note.from * step_ms / 100
      until = min(note.until * step_ms / 100, blow_ms)
      if from < until { notes.push(Note { ..note, from, until }) }
    }
  }

  Breath { scene, way, blow_ms, still_ms, notes }
}

// The snore is the root pipe's note, like the drone's but far lower.
fn snore(until: Int) -> Note { Note { player: :snore, pipe: root_pipe, from: 0, until } }

// Before anybody dances, he rattles as he breathes in and whistles as he breathes out.
fn snoring(way: Way) -> Breath {
  blow_ms = 1600
  notes: List<Note> = match way {
    :inward => [snore(blow_ms)]
    :outward => [
      snore(450),
      Note { player: :whistle, pipe: 6, from: 200, until: 650 },
      Note { player: :whistle, pipe: 4, from: 650, until: blow_ms },
    ]
  }

  Breath { scene: :snoring, way, blow_ms, still_ms: 450, notes }
}

spec fn never_slows(breaths: [Breath]) -> Bool {
  every later in 0..breaths.size {
    every earlier in 0..later { keeps_pace(breaths[earlier], breaths[later].scene.step_ms()) }
  }
}

spec fn keeps_pace(breath: Breath, next_ms: Int?) -> Bool {
  if breath.scene.step_ms() is some(step_ms) and next_ms is some(next) {
    next <= step_ms
  } else {
    true
  }
}

// A round is one breath out and one breath in. Rounds go on until he can bear no more, or until
// the whole village has joined, which nobody could sleep through.
pub fn compose(row: Row, scale: Scale, sleep: Sleep) -> Dance {
  claim result.scale == scale and result.breaths.size >= 2
  claim ending.ends_at_home(result.breaths[result.breaths.size - 1], scale)
  claim never_slows(result.breaths)

  phrase = phrases.of(row)
  var sleeper = Giant(sleep), players = List<Player>()
  var breaths: List<Breath> = [snoring(:inward), snoring(:outward), snoring(:inward)]
  for newcomer in villagers {
    invariant never_slows(breaths)
    invariant every done in breaths { keeps_pace(done, sleeper.step_ms()) }

    if sleeper.is_waking() { break }
    players.push(newcomer)
    for way in Way.all {
      invariant never_slows(breaths)
      invariant every done in breaths { keeps_pace(done, sleeper.step_ms()) }

      var breath = danced(phrase, players, :round(newcomer, sleeper.step_ms()), way)
      sleeper.hear(giant.racket(breath))
      if way is :inward and sleeper.is_snoring() { breath.notes.push(snore(breath.blow_ms / 3)) }
      breaths.push(breath)
    }
  }

  sleeper.startle()
  for number, beats in pants {
    invariant every done in breaths { keeps_pace(done, sleeper.step_ms()) }

    way: Way = if number % 2 == 0 { :outward } else { :inward }
    breath = danced(phrase.opening(beats), players, :panting(sleeper.step_ms()), way)
    sleeper.hear(giant.racket(breath) / 4)  // A pant is over too soon to stir him as much.
    breaths.push(breath)
  }

  breaths.push(ending.gasp(players, scale))
  breaths.push(ending.sigh(scale))
  Dance { scale, breaths }
}
