// Turns a row into a whole dance.
import ./parts
import ./phrases { Phrase }
import ./rows { Row }
import ./score { Breath, Dance, Note }
import ./tuning { Scale, Way }
import ./village { Player }

const step_ms = 270

// The breath turns within the last step, so that the dancers keep their beat.
fn danced(phrase: Phrase, players: [Player], way: Way) -> Breath {
  still_ms = step_ms / 3
  blow_ms = phrase.steps * step_ms - still_ms
  var notes = List<Note>()
  for player in players {
    for note in parts.of(player, phrase) {
      from = note.from * step_ms / 100
      until = min(note.until * step_ms / 100, blow_ms)
      if from < until { notes.push(Note { ..note, from, until }) }
    }
  }

  Breath { way, blow_ms, still_ms, notes }
}

// A round is one breath out and one breath in.
pub fn compose(row: Row, scale: Scale) -> Dance {
  phrase = phrases.of(row)
  var breaths = List<Breath>(), players = List<Player>()
  for newcomer in Player.all {
    players.push(newcomer)
    for way in Way.all { breaths.push(danced(phrase, players, way)) }
  }

  Dance { scale, breaths }
}
