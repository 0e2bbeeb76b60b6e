// The two notes of every pipe, in each scale, and how a pipe is retuned.
import ./rows { RowPipe }

// The way that the giant's breath is going.
pub type Way = outward | inward

// A row can name pipes 1 to 8. Pipe 0 sounds the root of each breath's chord, for the bass.
pub type Pipe = Int where 0 <= it <= 8

pub const root_pipe: Pipe = 0
pub const fifth_pipe: Pipe = 4

// In every scale, these make one chord as he breathes out and another as he breathes in.
pub const chord_pipes: [Pipe; 5] = [1, 3, 4, 6, 8]

// A note, in semitones above the scale's home note.
pub type Degree = Int where -12 <= it <= 24

// `home` is a MIDI note number. The pipes climb as he breathes out, but wander as he breathes in,
// so that an answer has a shape of its own and isn't just the call in another key.
pub table Scale | home: Int | outward: [Degree; 9]            | inward: [Degree; 9] {
  barley        | 62        | [0, 0, 2, 4, 7, 9, 12, 14, 16]  | [-5, 11, 9, 7, 2, 4, -1, -3, -5]
  rye           | 67        | [0, 0, 2, 4, 7, 10, 12, 14, 16] | [-2, 2, 0, -2, 5, 12, 10, 7, 14]
  moon          | 60        | [0, 0, 2, 4, 7, 11, 12, 14, 16] | [-3, 9, 11, 12, 4, 2, 0, -1, -3]
  ember         | 64        | [0, 0, 2, 3, 7, 8, 12, 14, 15]  | [-5, 11, 8, 7, 2, 5, -1, -4, -5]
}

pub fn Scale.degree(self, pipe: Pipe, way: Way) -> Degree {
  match way {
    :outward => @outward[pipe]
    :inward => @inward[pipe]
  }
}

claim every scale: Scale, pipe: Pipe { scale.degree(pipe, :outward) != scale.degree(pipe, :inward) }

// The notes that the pipes are cut to: a scale's own, except for any calls that were retuned.
pub type Tuning { pub readonly scale: Scale, outward: [Degree; 9] }
  claim every pipe in 0..=8 { @outward[pipe] != @scale.inward[pipe] }

pub fn Tuning.new(scale: Scale) -> Tuning { Tuning { scale, outward: scale.outward } }

pub fn Tuning.degree(self, pipe: Pipe, way: Way) -> Degree {
  match way {
    :outward => @outward[pipe]
    :inward => @scale.inward[pipe]
  }
}

claim every tuning: Tuning, pipe: Pipe {
  tuning.degree(pipe, :outward) != tuning.degree(pipe, :inward)
}

const letters: [Str; 12] = ["C", "C#", "D", "D#", "E", "F", "F#", "G", "G#", "A", "A#", "B"]

// Returns a name such as "F#4".
pub fn name_of(midi: Size) -> Text { "{letters[midi % 12]}{midi / 12 - 1}" }

pub fn Tuning.note_name(self, pipe: Pipe, way: Way) -> Text {
  name_of(@scale.home + @degree(pipe, way))
}

expect Tuning(:barley).note_name(3, :outward) == "F#4"
expect Tuning(:barley).note_name(8, :inward) == "A3"

// A MIDI note number from C4 to B5.
pub type CallNote = Int where 60 <= it <= 83

// The notes that some pipes are to call with, in place of the scale's.
pub type Retuning = Map<RowPipe, CallNote>

// This pipe would call with the note that it answers with.
pub data Clash { pipe: RowPipe, scale: Scale }

pub Clash is Shown {
  fn text(self) -> LogLine {
    "pipe {@pipe} answers with that note in the {@scale} scale, and has to call with another"
  }
}

// The named pipes call with their named notes, and every other note is the scale's.
pub spec fn Tuning.follows(self, scale: Scale, retuning: Retuning) -> Bool {
  @scale == scale
    and @degree(root_pipe, :outward) == scale.degree(root_pipe, :outward)
    and every pipe: Pipe { @degree(pipe, :inward) == scale.degree(pipe, :inward) }
    and every pipe: RowPipe {
      if retuning.get(pipe) is some(midi) {
        scale.home + @degree(pipe, :outward) == midi
      } else {
        @degree(pipe, :outward) == scale.degree(pipe, :outward)
      }
    }
}

pub spec fn Scale.allows(self, retuning: Retuning) -> Bool {
  every pipe, midi in retuning { midi != @home + @degree(pipe, :inward) }
}

pub fn Scale.retuned(self, retuning: Retuning) -> Tuning {
  claim succeeds == @allows(retuning)
  claim if succeeds { result.follows(self, retuning) }

  var outward = @outward
  for pipe, midi in retuning {
    if midi - @home == @inward[pipe] { fail Clash { pipe, scale: self } }
    outward[pipe] = midi - @home
  }

  Tuning { scale: self, outward }
}

pub fn Scale.can_take(self, retuning: Retuning) -> Bool {
  claim result == @allows(retuning)

  _ = @retuned(retuning) catch Clash { .. } { return false }
  true
}

// Just intonation, so that a chord with enough air doesn't beat at all.
const pure_ratios: [(Int, Int); 12] = [
  (1, 1),
  (16, 15),
  (9, 8),
  (6, 5),
  (5, 4),
  (4, 3),
  (45, 32),
  (3, 2),
  (8, 5),
  (5, 3),
  (9, 5),
  (15, 8),
]

fn pure_interval(semitones: Int) -> F64 {
  (above, below) = pure_ratios[semitones.floor_mod(12)]
  (F64(above) / F64(below)).ldexp(semitones.floor_div(12))
}

// Each breath's notes are tuned from that breath's own root, so both chords are pure.
pub fn Tuning.hertz(self, pipe: Pipe, way: Way) -> F64 {
  home_hertz = 440.0 * (F64(@scale.home - 69) / 12.0).exp2()
  root = @degree(root_pipe, way)
  home_hertz * pure_interval(root) * pure_interval(@degree(pipe, way) - root)
}

test "every pipe is within a quarter of a semitone of the note that it's named for" {
  scale = each(Scale.all)
  pipe = each(0..9)
  way = each(Way.all)
  midi = 69.0 + 12.0 * (Tuning(scale).hertz(pipe, way) / 440.0).log2()
  expect midi.is_near(F64(scale.home + scale.degree(pipe, way)), 0.25)
}

test "the chord pipes make a major or a minor chord on both breaths" {
  scale = each(Scale.all)
  way = each(Way.all)
  root = scale.degree(root_pipe, way)
  chord = Set.of(chord_pipes.map(pipe => (scale.degree(pipe, way) - root).floor_mod(12)))
  expect chord == Set.of([0, 4, 7]) or chord == Set.of([0, 3, 7])
  expect (scale.degree(fifth_pipe, way) - root).floor_mod(12) == 7
}

test "no four pipes in a row climb on both breaths" {
  scale = each(Scale.all)
  first = each(1..6)
  expect not scale.inward[first..first + 4].is_sorted()
}
