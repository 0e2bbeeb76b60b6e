// What every dance has to be like, in the terms that the claims of dances.stet use.
import ./phrases { asks_for, step_at, steps_in }
import ./rows { Row }
import ./score { Breath, Note }
import ./tunes { Tune }
import ./tuning { Way }
import ./village { Player, villagers }

// These numbers are the rules' own. Only claims and proofs may use them, and the rules use none of
// the code's, since one slip would then change both.
pub const snores = 3
pub const first_step_ms = 270

// Apart from the held breath, his breath is never still for longer than this.
pub const longest_turn_ms = 750

// How many breaths he has taken after the snores and this many rounds, each a call and its answer.
pub spec fn breaths_after(rounds: Int) -> Int { snores + 2 * rounds }

// The lilt may make a pipe late, by up to a seventh of a step.
pub spec fn opens_on(note: Note, step: Int, step_ms: Int) -> Bool {
  0 <= 7 * (note.from - step * step_ms) <= step_ms
}

// A pipe is covered before the next step, by up to a third of one.
pub spec fn closes_before(note: Note, step: Int, step_ms: Int) -> Bool {
  0 < 3 * (step * step_ms - note.until) <= step_ms
}

pub spec fn was_typed(note: Note, row: Row, step_ms: Int) -> Bool {
  any from in 0..steps_in(row) {
    any until in 0..=steps_in(row) {
      asks_for(row, note.pipe, from, until)
        and opens_on(note, from, step_ms)
        and closes_before(note, until, step_ms)
    }
  }
}

pub spec fn piper_plays_singly(notes: [Note]) -> Bool {
  every later in 0..notes.size {
    every earlier in 0..later {
      if notes[earlier].player is :piper and notes[later].player is :piper {
        notes[earlier].until <= notes[later].from
      }
    }
  }
}

// The piper plays nothing but the row, leaves none of it out, and has one pipe open at a time.
pub spec fn plays_row(notes: [Note], row: Row, step_ms: Int) -> Bool {
  every note in notes {
    if note.player is :piper { was_typed(note, row, step_ms) }
  }
    and every step in 0..steps_in(row) {
      if step_at(row, step) is :open(_) {
        any note in notes { note.player is :piper and opens_on(note, step, step_ms) }
      }
    }
    and piper_plays_singly(notes)
}

pub spec fn carries_row(breath: Breath, row: Row) -> Bool {
  :round(_, _, step_ms) = breath.scene else return false
  breath.length_ms() == steps_in(row) * step_ms
    and 3 * breath.still_ms <= step_ms
    and plays_row(breath.notes, row, step_ms)
}

// A round's breath carries the strain that its scene names.
pub spec fn carries_strain(breath: Breath, tune: Tune) -> Bool {
  opaque
  :round(_, strain, _) = breath.scene else return true
  strain < tune.strains.size and carries_row(breath, tune.strains[strain])
}

// Whether a breath with this pace and length may come after this one.
pub spec fn keeps_pace(breath: Breath, next_step_ms: Int, next_length_ms: Int) -> Bool {
  step_ms = breath.scene.step_ms() else return true
  next_step_ms <= step_ms and next_length_ms <= breath.length_ms()
}

// In the rounds and the panting, no breath is slower or longer than an earlier one.
pub spec fn never_slows(breaths: [Breath]) -> Bool {
  every at, later in breaths {
    if later.scene.step_ms() is some(step_ms) {
      every earlier in 0..at { keeps_pace(breaths[earlier], step_ms, later.length_ms()) }
    }
  }
}

// Each of these players opens a pipe, and no other villager does.
pub spec fn has_players(notes: [Note], players: [Player]) -> Bool {
  every note in notes { note.player is :snore or players.has(note.player) }
    and every player in players {
      any note in notes { note.player == player and note.from < note.until }
    }
}

// Rounds count from 0, and each has one more player than the last, and the next strain in the
// order.
pub spec fn is_round(breath: Breath, tune: Tune, round: Int, way: Way) -> Bool {
  opaque
  0 <= round < villagers.size
    and (breath.scene is :round(newcomer, _, _) and newcomer == villagers[round])
    and (breath.scene is :round(_, strain, _) and strain == tune.order[round % tune.order.size])
    and breath.way == way
    and has_players(breath.notes, villagers[..round + 1])
}

// After the snores come this many rounds, each a call and then its answer.
pub spec fn begins_with_rounds(breaths: [Breath], tune: Tune, rounds: Int) -> Bool {
  0 <= rounds
    and breaths.size >= breaths_after(rounds)
    and every at in 0..snores { breaths[at].scene is :snoring }
    and every at in snores..breaths_after(rounds) {
      way: Way = if (at - snores) % 2 == 0 { :outward } else { :inward }
      is_round(breaths[at], tune, (at - snores) / 2, way)
    }
}

// All of this row goes out as a call at this breath and comes home in the next, before any panting.
pub spec fn is_heard_at(breaths: [Breath], row: Row, call: Int) -> Bool {
  0 <= call < breaths.size - 1
    and (breaths[call].way is :outward and carries_row(breaths[call], row))
    and (breaths[call + 1].way is :inward and carries_row(breaths[call + 1], row))
    and every at in 0..call { breaths[at].scene is not :panting(_) }
}

pub spec fn all_are_heard(breaths: [Breath], tune: Tune) -> Bool {
  opaque
  every strain in 0..tune.strains.size {
    any call in 0..breaths.size { is_heard_at(breaths, tune.strains[strain], call) }
  }
}

// The order gives every strain a turn in this many rounds.
pub spec fn names_all_within(tune: Tune, rounds: Int) -> Bool {
  every strain in 0..tune.strains.size { tune.order.find(strain) is some(round) and round < rounds }
}

pub proof fn plain_orders_are_prompt(tune: Tune) {
  claim if tune.strains.size == 1 or tune.has_default_order() { names_all_within(tune, 4) }
}

pub proof fn named_are_heard(breaths: [Breath], tune: Tune, rounds: Int) {
  require begins_with_rounds(breaths, tune, rounds), names_all_within(tune, rounds)
  require every breath in breaths { carries_strain(breath, tune) }
  claim all_are_heard(breaths, tune)

  prove every strain in 0..tune.strains.size {
    any call in 0..breaths.size { is_heard_at(breaths, tune.strains[strain], call) }
  } by {
    if tune.order.find(strain) is some(round) {
      call = breaths_after(round)

      // The first round that names a strain has both its call and its answer.
      prove is_round(breaths[call], tune, round, :outward)
        and is_round(breaths[call + 1], tune, round, :inward)
    }
  }
}

pub spec fn starts_slow(breaths: [Breath]) -> Bool {
  breaths[snores].scene is :round(:piper, _, step_ms) and step_ms == first_step_ms
}

// He pants at twice the first round's pace or more.
pub spec fn is_racing(breath: Breath) -> Bool {
  breath.scene is :panting(step_ms)
    and 2 * step_ms <= first_step_ms
    and breath.length_ms() <= 6 * step_ms
}

spec fn is_held(breath: Breath) -> Bool {
  breath.scene is :gasp and breath.way is :inward and breath.still_ms >= 3000
}

// He pants from the end of the rounds until the held breath, which is his last but one.
pub spec fn runs_its_course(breaths: [Breath], tune: Tune, rounds: Int) -> Bool {
  held = breaths.size - 2
  1 <= rounds
    and breaths_after(rounds) < held
    and begins_with_rounds(breaths, tune, rounds)
    and starts_slow(breaths)
    and every at in breaths_after(rounds)..held { is_racing(breaths[at]) }
    and is_held(breaths[held])
    and every at, breath in breaths { at == held or breath.still_ms <= longest_turn_ms }
}
