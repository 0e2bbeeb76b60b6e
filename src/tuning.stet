// The two notes of every pipe, in each scale.

// The way that the giant's breath is going.
pub type Way = outward | inward

// A row can name pipes 1 to 8. Pipe 0 sounds the root of each breath's chord, for the bass.
pub type Pipe = Int where 0 <= it <= 8

// A note, in semitones above the scale's home note.
pub type Degree = Int where -12 <= it <= 24

// `home` is a MIDI note number. The pipes climb as he breathes out, but wander as he breathes in,
// so that an answer has a shape of its own and isn't just the call in another key.
pub table Scale | home: Int | outward: [Degree; 9]            | inward: [Degree; 9] {
  barley        | 62        | [0, 0, 2, 4, 7, 9, 12, 14, 16]  | [-5, 11, 9, 7, 2, 4, -1, -3, -5]
  rye           | 67        | [0, 0, 2, 4, 7, 10, 12, 14, 16] | [-2, 2, 0, -2, 5, 7, 10, 12, 14]
  moon          | 60        | [0, 0, 2, 4, 7, 11, 12, 14, 16] | [-3, 9, 11, 12, 4, 2, 0, -1, -3]
  ember         | 64        | [0, 0, 2, 3, 7, 8, 12, 14, 15]  | [-5, 11, 8, 7, 2, 5, -1, -4, -5]
}

pub fn Scale.degree(self, pipe: Pipe, way: Way) -> Degree {
  match way {
    :outward => @outward[pipe]
    :inward => @inward[pipe]
  }
}

claim every scale: Scale, pipe: Pipe { scale.degree(pipe, :outward) != scale.degree(pipe, :inward) }

const letters: [Str; 12] = ["C", "C#", "D", "D#", "E", "F", "F#", "G", "G#", "A", "A#", "B"]

// Returns a name such as "F#4".
pub fn Scale.note_name(self, pipe: Pipe, way: Way) -> Text {
  midi = @home + @degree(pipe, way)
  "{letters[midi % 12]}{midi / 12 - 1}"
}

expect Scale.barley.note_name(3, :outward) == "F#4"
expect Scale.barley.note_name(8, :inward) == "A3"
