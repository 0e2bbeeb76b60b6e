// Turns a row into a whole dance.
import ./phrases { Phrase }
import ./rows { Row }
import ./score { Breath, Dance, Note }
import ./tuning { Scale, Way }

const step_ms = 270

// The breath turns within the last step, so that the dancers keep their beat.
fn danced(phrase: Phrase, way: Way) -> Breath {
  still_ms = step_ms / 3
  blow_ms = phrase.steps * step_ms - still_ms
  notes = phrase.tones.map(tone => Note {
    pipe: tone.pipe,
    from: phrase.onset(tone.from) * step_ms / 100,
    until: min((phrase.onset(tone.until) - 20) * step_ms / 100, blow_ms),
  })

  Breath { way, blow_ms, still_ms, notes }
}

pub fn compose(row: Row, scale: Scale) -> Dance {
  phrase = phrases.of(row)
  Dance { scale, breaths: [danced(phrase, :outward), danced(phrase, :inward)] }
}
