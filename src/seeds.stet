// Lets a seed choose the row and the scale.
import random { Rng }
import ./rows { Row, RowPipe, Step }
import ./tuning { Scale, chord_pipes }

pub data Choice { row: Row, scale: Scale }

// A row is four figures, and each x in a figure's rhythm is a pipe.
const reel_figures: [Str; 6] = ["xxxx", "xxxx", "x-xx", "xxx-", "x.xx", "xx.x"]
const reel_closes: [Str; 3] = ["xxx-", "x-x-", "x.x-"]
const jig_figures: [Str; 4] = ["xxx", "xxx", "x-x", "x.x"]
const jig_closes: [Str; 2] = ["xx-", "x--"]

const strides = [-2, -1, -1, 1, 1, 2]

fn pick<T: Copy>(edit rng: Rng, choices: [T]) -> T { choices[rng.below(choices.size)] }

// Walks to a nearby pipe, and turns back at either end of the row of pipes.
fn stroll(edit rng: Rng, from: RowPipe) -> RowPipe {
  stride = pick(edit rng, strides)
  if 1 <= from + stride <= 8 { from + stride } else { from - stride }
}

// The first pipe and any held pipe are in the chord, and the figure strolls between them.
fn figure(edit rng: Rng, rhythm: Str, near: RowPipe) -> List<Step> {
  var steps = List<Step>(), pipe = near
  for at, sign in rhythm.bytes {
    if sign != 'x' {
      steps.push(if sign == '-' { :hold } else { :rest })
      continue
    }

    before = pipe
    is_accented = at == 0 or rhythm[at + 1..].starts_with("-")
    while pipe == before or (is_accented and not chord_pipes.has(pipe)) {
      pipe = stroll(edit rng, before)
    }

    steps.push(:open(pipe))
  }

  steps
}

fn pipes_of(steps: [Step]) -> List<RowPipe> {
  steps.filter_map(step => if step is :open(pipe) { some(pipe) } else { none })
}

fn last_pipe(steps: [Step]) -> RowPipe {
  pipes_of(steps).last() else panic("every rhythm has a pipe")
}

// The opening figure comes back before the close, so that the tune sticks in the ear.
fn tune(edit rng: Rng, figures: [Str], closes: [Str]) -> List<Step> {
  start = rng.between(1, 8)
  opening_rhythm = pick(edit rng, figures)
  middle_rhythm = pick(edit rng, figures)
  closing_rhythm = pick(edit rng, closes)

  opening = figure(edit rng, opening_rhythm, near: start)
  middle = figure(edit rng, middle_rhythm, near: last_pipe(opening))
  close = figure(edit rng, closing_rhythm, near: last_pipe(opening))
  opening + middle + opening + close
}

pub fn choose(seed: Int) -> Choice {
  var rng = random.new(seed)
  scale = pick(edit rng, Scale.all)
  is_jig = rng.chance(0.4)
  loop {
    steps = if is_jig {
      tune(edit rng, jig_figures, jig_closes)
    } else {
      tune(edit rng, reel_figures, reel_closes)
    }

    // A tune that only circles a few pipes is dull.
    if Set.of(pipes_of(steps)).size >= 5 { return Choice { row: steps, scale } }
  }
}
