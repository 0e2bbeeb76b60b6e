// Turns a tune into a whole dance.
part lemmas/dances

import ./dance_rules as rules
import ./ending
import ./giant { Giant, Sleep, open_ms }
import ./parts
import ./phrases { Phrase, Tone, steps_in }
import ./rows { Row }
import ./score { Breath, Dance, Note, Scene }
import ./tunes { Strain, Tune }
import ./tuning { Scale, Tuning, Way, root_pipe }
import ./village { Player, villagers }

// As he pants, each breath has room for only this many beats of the phrase.
const pants = [2, 2, 2, 2, 2, 2, 1, 1, 1, 1, 1, 1, 1, 1, 1]

// No dance comes near this pace. At a few milliseconds a step, notes would round away to nothing.
const shortest_step_ms = 20

// One player's part, in milliseconds. Whatever the wind doesn't last for is cut off.
fn timed(player: Player, phrase: Phrase, step_ms: Size, blow_ms: Int) -> List<Note> {
  require step_ms >= shortest_step_ms
  proved require blow_ms == phrase.steps * step_ms - step_ms / 3
  claim every note in result { note.player == player and note.from < note.until }
  claim if phrase.is_whole() and villagers.has(player) { result.size > 0 }
  claim if player is :piper and phrase.is_whole() { sounds(result, phrase.tones, step_ms) }
  claim if parts.is_quiet(player, phrase) { open_ms(result) <= blow_ms }

  written = parts.of(player, phrase)
  var notes = List<Note>()
  for at, note in written {
    invariant if parts.is_quiet(player, phrase) {
      open_ms(notes)
        <= if at == 0 { 0 } else { min(written[at - 1].until * step_ms / 100, blow_ms) }
    }

    invariant if phrase.is_whole() and villagers.has(player) and at > 0 { notes.size > 0 }
    invariant if player is :piper and phrase.is_whole() {
      sounds(notes, phrase.tones[..at], step_ms)
    }

    from = note.from * step_ms / 100
    until = min(note.until * step_ms / 100, blow_ms)
    prove if player is :piper and phrase.is_whole() {
      from < until
        and rules.opens_on(Note { ..note, from, until }, phrase.tones[at].from, step_ms)
        and rules.closes_before(Note { ..note, from, until }, phrase.tones[at].until, step_ms)
    }

    if from < until { notes.push(Note { ..note, from, until }) }
  }

  notes
}

// Whether these are the piper's notes for these tones, one for one and in time.
spec fn sounds(notes: [Note], tones: [Tone], step_ms: Int) -> Bool {
  notes.size == tones.size and every at in 0..tones.size {
    notes[at].player is :piper
      and notes[at].pipe == tones[at].pipe
      and rules.opens_on(notes[at], tones[at].from, step_ms)
      and rules.closes_before(notes[at], tones[at].until, step_ms)
  }
}

// The breath turns within the last step, so that the dancers keep their beat.
fn danced(phrase: Phrase, players: [Player], scene: Scene, way: Way) -> Breath {
  claim result.scene == scene and result.way == way
  claim scene.step_ms() is some(pace) and result.blow_ms + result.still_ms == phrase.steps * pace
  claim scene.step_ms() is some(pace) and 3 * result.still_ms <= pace
  claim if phrase.is_whole() and players.is_prefix_of(villagers) {
    rules.has_players(result.notes, players)
  }

  claim every row: Row {
    if phrase.is_of(row) and players.size > 0 and players.is_prefix_of(villagers) {
      scene is not :round(_, _, _) or rules.carries_row(result, row)
    }
  }

  claim if players.all(player => parts.is_quiet(player, phrase)) {
    open_ms(result.notes) <= players.size * result.blow_ms
  }

  step_ms = scene.step_ms() else panic("only rounds and pants are danced")
  still_ms = step_ms / 3
  blow_ms = phrase.steps * step_ms - still_ms
  var notes = List<Note>()
  for place, player in players {
    invariant if place == 0 { notes.is_empty() }
    invariant every row: Row {
      if phrase.is_of(row) and place > 0 and players.is_prefix_of(villagers) {
        rules.plays_row(notes, row, step_ms)
      }
    }

    invariant if players.all(each => parts.is_quiet(each, phrase)) {
      open_ms(notes) <= place * blow_ms
    }

    notes.append(timed(player, phrase, step_ms, blow_ms))
  }

  Breath { scene, way, blow_ms, still_ms, notes }
}

// The snore is the root pipe's note, like the drone's but far lower.
fn snore(until: Int) -> Note { Note { player: :snore, pipe: root_pipe, from: 0, until } }

// Before anybody dances, he rattles as he breathes in and whistles as he breathes out.
fn snoring(way: Way) -> Breath {
  blow_ms = 1600
  notes: List<Note> = match way {
    :inward => [snore(blow_ms)]
    :outward => [
      snore(450),
      Note { player: :whistle, pipe: 6, from: 200, until: 650 },
      Note { player: :whistle, pipe: 4, from: 650, until: blow_ms },
    ]
  }

  Breath { scene: :snoring, way, blow_ms, still_ms: 450, notes }
}

// The rounds would end before this strain has had one.
pub data Unheard { strain: Strain, rounds: Int }

pub Unheard is Shown {
  fn text(self) -> LogLine {
    "strain {tunes.letter(@strain)} is never reached, since he bears only {@rounds} rounds"
  }
}

fn check_all_heard(tune: Tune, rounds: Size) {
  claim succeeds == rules.names_all_within(tune, rounds)

  heard = tune.order.first_items(rounds)
  for strain in 0..tune.strains.size {
    if not heard.has(strain) { fail Unheard { strain, rounds } }
  }
}

// One breath of a round, at the pace that he's breathing. Its racket then stirs him.
fn round_breath(edit sleeper: Giant, tune: Tune, round: Size, way: Way) -> Breath {
  proved require round < villagers.size
  claim rules.is_round(result, tune, round, way) and rules.carries_strain(result, tune)
  claim result.scene == :round(villagers[round], tune.strain_in(round), (old sleeper).step_ms())
  claim result.length_ms() == steps_in(tune.strains[0]) * (old sleeper).step_ms()
  claim result.still_ms <= rules.longest_turn_ms
  claim sleeper.step_ms() <= (old sleeper).step_ms()
  claim if round < 3 { sleeper.stir <= (old sleeper).stir + trio_racket }

  strain = tune.strain_in(round)
  scene: Scene = :round(villagers[round], strain, sleeper.step_ms())
  var breath = danced(phrases.of(tune.strains[strain]), villagers[..round + 1], scene, way)
  sleeper.hear(giant.racket(breath))

  // His own snore doesn't stir him, so it's added after the racket is heard.
  if way is :inward and sleeper.is_snoring() { breath.notes.push(snore(breath.blow_ms / 3)) }
  breath
}

// A round is one breath out and one breath in. Rounds go on until he can bear no more, or until
// the whole village has joined, which nobody could sleep through. Returns how many there were.
fn add_rounds(edit breaths: List<Breath>, edit sleeper: Giant, tune: Tune) -> Size {
  proved require sleeper.stir == 0 and has_rounds(breaths, tune, 0, sleeper.step_ms())
  claim has_rounds(breaths, tune, result, sleeper.step_ms())

  // Three villagers can't wake him.
  claim 4 <= result <= villagers.size

  spec steps = steps_in(tune.strains[0])
  for round in 0..villagers.size {
    invariant has_rounds(breaths, tune, round, sleeper.step_ms())

    // Six breaths of the trio's racket are less than the lightest sleeper bears.
    invariant if round <= 3 { sleeper.stir <= 2 * trio_racket * round }

    if sleeper.is_waking() { return round }
    for way in Way.all {
      invariant can_go_on(breaths, tune, sleeper.step_ms(), steps)

      breath = round_breath(edit sleeper, tune, round, way)
      proof goes_on(breaths, breath, tune, steps, sleeper.step_ms(), steps)
      breaths.push(breath)
    }
  }

  villagers.size
}

// One panting breath, in which all who have joined play these opening beats of the phrase.
fn pant(edit sleeper: Giant, phrase: Phrase, beats: Int, players: [Player], way: Way) -> Breath {
  proved require sleeper.is_waking() and 1 <= beats <= 2
  claim result.scene == :panting((old sleeper).step_ms()) and rules.is_racing(result)
  claim result.length_ms() == beats * phrase.meter.steps_per_beat * (old sleeper).step_ms()
  claim result.still_ms <= rules.longest_turn_ms
  claim sleeper.is_waking() and sleeper.step_ms() <= (old sleeper).step_ms()

  breath = danced(phrase.opening(beats), players, :panting(sleeper.step_ms()), way)
  sleeper.hear(giant.racket(breath) / 4)  // A pant is over too soon to stir him as much.
  breath
}

// The end of the rounds startles him, and he pants on the last round's strain.
fn add_panting(edit breaths: List<Breath>, edit sleeper: Giant, tune: Tune, rounds: Size) {
  proved require 1 <= rounds <= villagers.size
  proved require has_rounds(breaths, tune, rounds, sleeper.step_ms())
  claim has_panted(breaths, tune, rounds)

  sleeper.startle()
  phrase = phrases.of(tune.strains[tune.strain_in(rounds - 1)])
  spec beat = phrase.meter.steps_per_beat
  for number, beats in pants {
    invariant every at in rules.breaths_after(rounds)..breaths.size { rules.is_racing(breaths[at]) }
    invariant can_go_on(breaths, tune, sleeper.step_ms(), beats_in_pant(number) * beat)

    way: Way = if number % 2 == 0 { :outward } else { :inward }
    breath = pant(edit sleeper, phrase, beats, villagers[..rounds], way)
    spec next_steps = beats_in_pant(number + 1) * beat
    proof goes_on(breaths, breath, tune, beats * beat, sleeper.step_ms(), next_steps)
    breaths.push(breath)
  }
}

// He snores, the village dances its rounds, and he pants. Then he holds his breath, and sighs.
pub fn compose(tune: Tune, scale: Scale, sleep: Sleep) -> Dance {
  claim if succeeds { result.tuning == Tuning(scale) and result.breaths.size >= 2 }
  claim if succeeds {
    ending.ends_at_home(result.breaths[result.breaths.size - 1], scale)
  }

  // Every dance of a scale ends with the same sigh, which is the one that the tests listen to.
  claim if succeeds {
    result.breaths[result.breaths.size - 1] == ending.sigh(scale)
  }

  claim if succeeds { rules.never_slows(result.breaths) }
  claim if succeeds {
    any rounds in 1..=9 { rules.runs_its_course(result.breaths, tune, rounds) }
  }

  claim if succeeds {
    every breath in result.breaths { rules.carries_strain(breath, tune) }
  }

  claim if succeeds { rules.all_are_heard(result.breaths, tune) }

  // There are at least four rounds, so a single row or the default order is never refused.
  claim if tune.strains.size == 1 or tune.has_default_order() { succeeds }

  // Such an order has named every strain by the fourth round.
  proof rules.plain_orders_are_prompt(tune)

  var sleeper = Giant(sleep)
  var breaths: List<Breath> = [snoring(:inward), snoring(:outward), snoring(:inward)]
  rounds = add_rounds(edit breaths, edit sleeper, tune)
  check_all_heard(tune, rounds)
  add_panting(edit breaths, edit sleeper, tune, rounds)
  breaths.push(ending.gasp(villagers[..rounds], scale))
  breaths.push(ending.sigh(scale))

  prove rules.runs_its_course(breaths, tune, rounds)
  prove rules.all_are_heard(breaths, tune) by { rules.named_are_heard(breaths, tune, rounds) }
  Dance { tuning: Tuning(scale), breaths }
}
