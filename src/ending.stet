// The enormous held breath, and the sigh that carries the last chord.
import ./score { Breath, Note }
import ./tuning { Pipe, Scale, Way, chord_pipes, fifth_pipe, root_pipe }
import ./village { Player, villagers }

const gasp_ms = 2600
const held_ms = 3400
const sigh_ms = 9600
const rest_ms = 700

// The pipes that a villager opens for the two great chords. The home note is at the top and at the
// bottom, and the piper has it too.
fn chord_part(player: Player) -> List<Pipe> {
  match player {
    :piper | :twin | :larks => [6]
    :drone | :oxherd => [root_pipe, fifth_pipe]
    :reapers => copy chord_pipes[..]
    :children | :threshers => [3, 4]
    :miller => [3]
    :snore | :whistle => []
  }
}

// The players come in one after another, `gap_ms` apart, and hold their pipes open.
fn chord(players: [Player], from: Int, gap_ms: Size, until: Int) -> List<Note> {
  claim every note in result {
    note.until == until and chord_part(note.player).has(note.pipe)
  }

  claim every note in result { note.from <= from + players.size * gap_ms }
  claim every player in players {
    every pipe in chord_part(player) {
      any note in result { note.player == player and note.pipe == pipe }
    }
  }

  var notes = List<Note>()
  for place, player in players {
    for pipe in chord_part(player) {
      notes.push(Note { player, pipe, from: from + place * gap_ms, until })
    }
  }

  notes
}

// His own breath whistles through all eight pipes: upward as he gasps, and downward as he sighs.
// It slows as it goes.
fn whistled(scale: Scale, way: Way) -> List<Note> {
  claim every note in result { note.player is :whistle and note.until < 4000 }

  var pipes: List<Pipe> = [1, 2, 3, 4, 5, 6, 7, 8]
  pipes.sort_by(pipe => scale.degree(pipe, way))
  if way is :outward { pipes.reverse() }

  var notes = List<Note>(), from = 0
  for place, pipe in pipes {
    until = from + 130 + 6 * place * place
    notes.push(Note { player: :whistle, pipe, from, until })
    from = until
  }

  notes
}

// The gasp drags the dancers' pipes into one chord, which is cut off when he holds his breath.
pub fn gasp(dancers: [Player], scale: Scale) -> Breath {
  notes = whistled(scale, :inward) + chord(dancers, from: 0, gap_ms: 130, until: gasp_ms)
  Breath { scene: :gasp, way: :inward, blow_ms: gasp_ms, still_ms: held_ms, notes }
}

// The home chord is minor in the ember scale, and major in the others.
spec fn third(scale: Scale) -> Int {
  match scale {
    :barley | :rye | :moon => 4
    :ember => 3
  }
}

// How many semitones above the home note a note sounds, as he breathes out.
spec fn height(note: Note, scale: Scale) -> Int {
  scale.degree(note.pipe, :outward) + 12 * note.player.octave
}

spec fn interval(note: Note, scale: Scale) -> Int { height(note, scale).floor_mod(12) }

spec fn fills_second_half(note: Note, breath: Breath) -> Bool {
  2 * note.from <= breath.blow_ms and note.until == breath.blow_ms
}

// The second half of the breath is the scale's own home chord: all three of its notes and no
// other, with the home note at the bottom. Every villager plays in it. Then there's a silence.
pub spec fn ends_at_home(last: Breath, scale: Scale) -> Bool {
  home_chord = [0, third(scale), 7]
  last.scene is :sigh
    and last.way is :outward
    and last.blow_ms >= 4000
    and last.still_ms >= 500
    and every note in last.notes {
      2 * note.until < last.blow_ms or home_chord.has(interval(note, scale))
    }
    and every wanted in home_chord {
      any note in last.notes {
        interval(note, scale) == wanted and fills_second_half(note, last)
      }
    }
    and any bass in last.notes {
      interval(bass, scale) == 0
        and fills_second_half(bass, last)
        and every note in last.notes { height(bass, scale) <= height(note, scale) }
    }
    and every villager in villagers {
      any note in last.notes { note.player == villager and fills_second_half(note, last) }
    }
}

// Everybody plays, even those who never got to dance.
pub fn sigh(scale: Scale) -> Breath {
  claim ends_at_home(result, scale)

  notes = whistled(scale, :outward) + chord(villagers, from: 1800, gap_ms: 45, until: sigh_ms)
  Breath { scene: :sigh, way: :outward, blow_ms: sigh_ms, still_ms: rest_ms, notes }
}
