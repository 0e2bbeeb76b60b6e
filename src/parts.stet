// What each player makes of the phrase. Times here are in hundredths of a step.
import ./phrases { Phrase }
import ./rows { RowPipe }
import ./score { Note }
import ./tuning { Pipe, chord_pipes, fifth_pipe, root_pipe }
import ./village { Player, villagers }

// The miller shadows the tune with a nearby pipe of the chord.
table harmony(pipe: RowPipe) -> Pipe {
  1 or 4 or 5 => 3
  2 or 6 or 7 => 4
  3           => 1
  else        => 6
}

const lark_song: [Pipe; 4] = [4, 6, 8, 6]

// A pipe is covered a little early, so that it can speak again on the next step.
const tonguing = 20

fn tune(phrase: Phrase, player: Player, pipe_for: fn(RowPipe) -> Pipe) -> List<Note> {
  phrase.tones.map(tone => Note {
    player,
    pipe: pipe_for(tone.pipe),
    from: phrase.onset(tone.from),
    until: phrase.onset(tone.until) - tonguing,
  })
}

// The first three villagers each have only one pipe open at a time.
pub spec fn is_quiet(player: Player, phrase: Phrase) -> Bool {
  opaque
  player is :piper | :drone | :twin and phrase.is_whole() and phrase.is_melody()
}

pub fn of(player: Player, phrase: Phrase) -> List<Note> {
  claim every note in result { note.player == player }

  // Every villager has a note that's early and long enough to be played at any pace.
  claim if phrase.is_whole() and villagers.has(player) {
    result.first() is some(first) and 0 <= first.from <= 400 and first.from + 35 <= first.until
  }

  claim if player is :piper {
    result.size == phrase.tones.size and every at, tone in phrase.tones {
      result[at].pipe == tone.pipe
        and 0 <= result[at].from - 100 * tone.from <= 14
        and 1 <= 100 * tone.until - result[at].until <= 25
    }
  }

  claim if is_quiet(player, phrase) {
    every note in result { 0 <= note.from <= note.until }
      and every at in 1..result.size { result[at - 1].until <= result[at].from }
  }

  beat = phrase.meter.steps_per_beat
  var notes = List<Note>()
  match player {
    :piper | :twin => notes = tune(phrase, player, pipe => pipe)
    :miller => notes = tune(phrase, player, harmony)
    :drone => notes.push(Note { player, pipe: root_pipe, from: 0, until: 100 * phrase.steps })

    // They stamp the whole chord on every other beat, which is what makes the air sag.
    :reapers => for step in 0..phrase.steps by 2 * beat {
      for pipe in chord_pipes { notes.push(struck(player, pipe, phrase.onset(step), 130)) }
    }

    :oxherd => for step in 0..phrase.steps by beat {
      pipe = if step / beat % 2 == 0 { root_pipe } else { fifth_pipe }
      notes.push(struck(player, pipe, phrase.onset(step), 110))
    }

    // They copy the piper a beat late.
    :children => for tone in phrase.tones {
      if tone.from + beat < phrase.steps {
        notes.push(struck(player, tone.pipe, phrase.onset(tone.from + beat), 55))
      }
    }

    // They answer each beat on its last step.
    :threshers => for step in beat - 1..phrase.steps by beat {
      for pipe in chord_pipes[1..3] { notes.push(struck(player, pipe, phrase.onset(step), 40)) }
    }

    // They twitter twice in every step.
    :larks => for half in 0..2 * phrase.steps {
      from = (phrase.onset(half / 2) + phrase.onset((half + 1) / 2)) / 2
      notes.push(struck(player, lark_song[half % 4], from, 35))
    }

    :snore | :whistle => {}
  }

  notes
}

fn struck(player: Player, pipe: Pipe, from: Int, length: Int) -> Note {
  Note { player, pipe, from, until: from + length }
}
