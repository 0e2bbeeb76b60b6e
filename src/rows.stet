// The row of pipes that the user types.

// A row has to fit in one breath.
pub const max_steps = 32

pub type RowPipe = Int where 1 <= it <= 8

// A hold carries on the step before it, and a rest covers the pipe.
pub type Step = open(RowPipe) | hold | rest

pub type Row = List<Step> where 1 <= it.size <= max_steps and it[0] is :open(_)

pub table Problem | message: LogLine {
  unknown_sign    | "a row has only the pipes 1 to 8, - to hold and . to rest"
  no_first_pipe   | "a row starts with a pipe, from 1 to 8"
  too_long        | "one breath carries at most 32 steps"
}

// The sign that a step is typed as.
spec fn key(step: Step) -> Int {
  match step {
    :open(pipe) => Int('0') + pipe
    :hold => Int('-')
    :rest => Int('.')
  }
}

spec fn is_spacing(sign: u8) -> Bool { sign is ' ' | ',' | '|' }

spec fn spells(signs: [u8], steps: [Step]) -> Bool {
  steps.size == signs.size and every at in 0..steps.size { key(steps[at]) == signs[at] }
}

spec fn is_playable(signs: [u8]) -> Bool {
  1 <= signs.size <= 32
    and signs[0] is '1'..='8'
    and every sign in signs { sign is '1'..='8' | '-' | '.' }
}

pub spec fn spells_row(text: Str, row: Row) -> Bool {
  spells(text.bytes.filter(sign => not is_spacing(sign)), row)
}

// Spaces, commas and bar lines are only there for the reader.
pub fn parse(text: Str) -> Row {
  claim succeeds == is_playable(text.bytes.filter(sign => not is_spacing(sign)))
  claim if succeeds { spells_row(text, result) }

  var steps = List<Step>()
  for sign in text.bytes {
    match sign {
      '1'..='8' => steps.push(:open(Int(sign - '0')))
      '-' => steps.push(:hold)
      '.' => steps.push(:rest)
      ' ' | ',' | '|' => {}
      else => fail Problem.unknown_sign
    }
  }

  if steps.size > max_steps { fail Problem.too_long }
  Row.of(steps) else fail Problem.no_first_pipe
}

pub fn Step.sign(self) -> Text {
  match self {
    :open(pipe) => "{pipe}"
    :hold => "-"
    :rest => "."
  }
}
