// The enormous held breath, and the sigh that carries the last chord.
import ./score { Breath, Note }
import ./tuning { Pipe, Scale, Way, chord_pipes, fifth_pipe, root_pipe }
import ./village { Player, villagers }

const gasp_ms = 2600
const held_ms = 3400
const sigh_ms = 9600
const rest_ms = 700

// The pipes that a villager opens for the two great chords. The home note is at the top and at the
// bottom, and the piper has it too.
fn chord_part(player: Player) -> List<Pipe> {
  match player {
    :piper | :twin | :larks => [6]
    :drone | :oxherd => [root_pipe, fifth_pipe]
    :reapers => copy chord_pipes[..]
    :children | :threshers => [3, 4]
    :miller => [3]
    :snore | :whistle => []
  }
}

// The players come in one after another, `gap_ms` apart, and hold their pipes open.
fn chord(players: [Player], from: Int, gap_ms: Int, until: Int) -> List<Note> {
  claim every note in result { note.until == until and note.pipe is 0 | 1 | 3 | 4 | 6 | 8 }
  claim every player in players {
    player is :snore | :whistle or any note in result { note.player == player }
  }

  var notes = List<Note>()
  for place, player in players {
    for pipe in chord_part(player) {
      notes.push(Note { player, pipe, from: from + place * gap_ms, until })
    }
  }

  notes
}

// His own breath whistles through all eight pipes: upward as he gasps, and downward as he sighs.
// It slows as it goes.
fn whistled(scale: Scale, way: Way) -> List<Note> {
  claim every note in result { note.until < 4000 }

  var pipes: List<Pipe> = [1, 2, 3, 4, 5, 6, 7, 8]
  pipes.sort_by(pipe => scale.degree(pipe, way))
  if way is :outward { pipes.reverse() }

  var notes = List<Note>(), from = 0
  for place, pipe in pipes {
    until = from + 130 + 6 * place * place
    notes.push(Note { player: :whistle, pipe, from, until })
    from = until
  }

  notes
}

// The gasp drags the dancers' pipes into one chord, which is cut off when he holds his breath.
pub fn gasp(dancers: [Player], scale: Scale) -> Breath {
  notes = whistled(scale, :inward) + chord(dancers, from: 0, gap_ms: 130, until: gasp_ms)
  Breath { scene: :gasp, way: :inward, blow_ms: gasp_ms, still_ms: held_ms, notes }
}

// Every pipe that's open in the second half of the breath sounds the home note, its third or its
// fifth, and every villager holds a pipe to the end. Then there's a silence.
pub spec fn ends_at_home(last: Breath, scale: Scale) -> Bool {
  last.scene is :sigh
    and last.still_ms >= 500
    and every note in last.notes {
      2 * note.until < last.blow_ms or scale.degree(note.pipe, last.way) % 12 is 0 | 3 | 4 | 7
    }
    and every villager in villagers {
      any note in last.notes { note.player == villager and note.until == last.blow_ms }
    }
}

// Everybody plays, even those who never got to dance.
pub fn sigh(scale: Scale) -> Breath {
  claim ends_at_home(result, scale)

  notes = whistled(scale, :outward) + chord(villagers, from: 1800, gap_ms: 45, until: sigh_ms)
  Breath { scene: :sigh, way: :outward, blow_ms: sigh_ms, still_ms: rest_ms, notes }
}
