// The retuning that the user types, such as 2=G4,7=C#5.
import ./rows { RowPipe }
import ./tuning { CallNote, Retuning }

pub table Problem | message: LogLine {
  bad_form        | "write a pipe from 1 to 8 and its note, with no spaces, as in 2=G4,7=C#5"
  bad_note        | "a note is from C4 to B5, and is spelled as in the story, such as G4 or C#5"
  named_twice     | "a pipe can only be named once"
}

// Only the story's own spelling names a note.
fn note_named(name: [u8]) -> CallNote? {
  claim if result is some(midi) { tuning.name_of(midi).bytes == name }

  for midi in 60..=83 {
    if tuning.name_of(midi).bytes == name { return midi }
  }

  none
}

spec fn spells(entry: [u8], pipe: RowPipe, midi: CallNote) -> Bool {
  entry is [digit, '=', ..]
    and Int(digit) == Int('0') + pipe
    and entry[2..] == tuning.name_of(midi).bytes
}

fn parse_entry(entry: [u8]) -> (RowPipe, CallNote) {
  claim if succeeds { spells(entry, result.0, result.1) }

  if entry is not ['1'..='8', '=', ..] { fail Problem.bad_form }
  midi = note_named(entry[2..]) else fail Problem.bad_note
  (Int(entry[0] - '0'), midi)
}

pub fn parse(text: Str) -> Retuning {
  claim if succeeds {
    result.size == text.split(',').list().size and every entry in text.split(',').list() {
      any pipe, midi in result { spells(entry, pipe, midi) }
    }
  }

  var retuning: Retuning = Map()
  for entry in text.split(',') {
    (pipe, midi) = parse_entry(entry)
    if retuning.has(pipe) { fail Problem.named_twice }
    retuning[pipe] = midi
  }

  retuning
}
