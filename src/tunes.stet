// A whole tune: its strains, and the order that the rounds play them in.
import ./phrases { Meter, steps_in }
import ./rows { Row }

pub const max_strains = 4

// Strain A is 0.
pub type Strain = Int where 0 <= it < max_strains

pub fn letter(strain: Strain) -> Char { Char(u8(Int('A') + strain)) }

pub type Strains = List<Row> where 1 <= it.size <= max_strains

pub type Tune { pub readonly strains: Strains }
  claim every row in @strains { steps_in(row) == steps_in(@strains[0]) }

// Rounds count from 0.
pub fn Tune.strain_in(self, round: Size) -> Strain { round % @strains.size }

// The strains all have as many steps, and so one meter.
pub fn Tune.meter(self) -> Meter { phrases.of(@strains[0]).meter }

pub type Problem =
  | bad_row(rows.Problem)
  | bad_strain(Strain, rows.Problem)
  | other_length(Strain, steps: Int, wanted: Int)
  | too_many_strains

pub Problem is Shown {
  fn text(self) -> LogLine {
    match self {
      :bad_row(problem) => problem.message
      :bad_strain(strain, problem) => "strain {letter(strain)}: {problem.message}"
      :other_length(strain, steps, wanted) => {
        "strain {letter(strain)} comes to {steps} steps with its holds and repeats, but A to {wanted}"
      }
      :too_many_strains => "a tune has at most four strains"
    }
  }
}

// Fails if this strain doesn't belong in the tune.
fn check(strains: [Row], strain: Strain) {
  steps = phrases.of(strains[strain]).steps
  wanted = phrases.of(strains[0]).steps
  if steps != wanted { fail Problem.other_length(strain, steps, wanted) }
}

pub fn of(strains: Strains) -> Tune {
  for strain in 0..strains.size { check(strains, strain) }
  Tune { strains }
}

pub fn parse(text: Str) -> Tune {
  var strains = List<Row>()
  for typed in text.split('/') {
    strain = Strain.of(strains.size) else fail Problem.too_many_strains
    row = rows.parse(typed) catch problem {
      fail if text.has('/') {
        Problem.bad_strain(strain, problem)
      } else {
        Problem.bad_row(problem)
      }
    }

    // This can't wait for the later strains, or a fault in one of them would be named first.
    strains.push(row)
    check(strains, strain)
  }

  of(strains)
}
