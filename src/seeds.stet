// Lets a seed choose the strains and the scale.
import random { Rng }
import ./rows { Row, RowPipe, Step }
import ./tunes { StrainCount, Strains }
import ./tuning { Scale, chord_pipes }

pub data Choice { strains: Strains, scale: Scale }

// A strain is four figures, and each x in a figure's rhythm is a pipe.
const reel_figures: [Str; 6] = ["xxxx", "xxxx", "x-xx", "xxx-", "x.xx", "xx.x"]
const reel_closes: [Str; 3] = ["xxx-", "x-x-", "x.x-"]
const jig_figures: [Str; 4] = ["xxx", "xxx", "x-x", "x.x"]
const jig_closes: [Str; 2] = ["xx-", "x--"]

const strides = [-2, -1, -1, 1, 1, 2]

fn pick<T: Copy>(edit rng: Rng, choices: [T]) -> T { choices[rng.below(choices.size)] }

// Walks to a nearby pipe, and turns back at either end of the row of pipes.
fn stroll(edit rng: Rng, from: RowPipe) -> RowPipe {
  stride = pick(edit rng, strides)
  if 1 <= from + stride <= 8 { from + stride } else { from - stride }
}

// The first pipe and any held pipe are in the chord, and the figure strolls between them.
fn figure(edit rng: Rng, rhythm: Str, near: RowPipe) -> List<Step> {
  var steps = List<Step>(), pipe = near
  for at, sign in rhythm.bytes {
    if sign != 'x' {
      steps.push(if sign == '-' { :hold } else { :rest })
      continue
    }

    before = pipe
    is_accented = at == 0 or rhythm[at + 1..].starts_with("-")
    while pipe == before or (is_accented and not chord_pipes.has(pipe)) {
      pipe = stroll(edit rng, before)
    }

    steps.push(:open(pipe))
  }

  steps
}

fn pipes_of(steps: [Step]) -> List<RowPipe> {
  steps.filter_map(step => if step is :open(pipe) { some(pipe) } else { none })
}

fn last_pipe(steps: [Step]) -> RowPipe {
  pipes_of(steps).last() else panic("every rhythm has a pipe")
}

// The opening figure comes back before the close, so that the tune sticks in the ear.
fn strain(edit rng: Rng, figures: [Str], closes: [Str]) -> List<Step> {
  start = rng.between(1, 8)
  opening_rhythm = pick(edit rng, figures)
  middle_rhythm = pick(edit rng, figures)
  closing_rhythm = pick(edit rng, closes)

  opening = figure(edit rng, opening_rhythm, near: start)
  middle = figure(edit rng, middle_rhythm, near: last_pipe(opening))
  close = figure(edit rng, closing_rhythm, near: last_pipe(opening))
  opening + middle + opening + close
}

// A strain that only circles a few pipes is dull.
fn is_dull(steps: [Step]) -> Bool { Set.of(pipes_of(steps)).size < 5 }

// Each strain is drawn after those before it, so asking for more changes none of them.
pub fn choose(seed: Int, count: StrainCount = 1) -> Choice {
  var rng = random.new(seed), strains = List<Row>()
  scale = pick(edit rng, Scale.all)
  is_jig = rng.chance(0.4)
  while strains.size < count {
    var steps = if is_jig {
      strain(edit rng, jig_figures, jig_closes)
    } else {
      strain(edit rng, reel_figures, reel_closes)
    }

    // The strains share A's close, which is its last quarter.
    if strains.first() is some(first) {
      close = 3 * first.size / 4
      steps = steps[..close] + first[close..]
    }

    row = Row(steps)
    if not is_dull(row) and not strains.has(row) { strains.push(row) }
  }

  Choice { strains, scale }
}
