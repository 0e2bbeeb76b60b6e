// A whole tune: its strains, and the order that the rounds play them in.
import ./phrases { Meter, steps_in }
import ./rows { Row }

pub const max_strains = 4
const max_order = 9

// Strain A is 0.
pub type Strain = Int where 0 <= it < max_strains

pub type StrainCount = Int where 1 <= it <= max_strains

pub fn letter(strain: Strain) -> Char { Char(u8(Int('A') + strain)) }

pub type Strains = List<Row> where 1 <= it.size <= max_strains

type Order = List<Strain> where 1 <= it.size <= max_order

pub type Tune { pub readonly strains: Strains, pub readonly order: Order }
  claim every row in @strains { steps_in(row) == steps_in(@strains[0]) }
  claim every strain in @order { strain < @strains.size }
  claim every strain in 0..@strains.size { @order.has(strain) }

// Rounds count from 0, and the order starts again when it runs out.
pub fn Tune.strain_in(self, round: Size) -> Strain { @order[round % @order.size] }

// The strains all have as many steps, and so one meter.
pub fn Tune.meter(self) -> Meter { phrases.of(@strains[0]).meter }

pub type Problem =
  | bad_row(rows.Problem)
  | bad_strain(Strain, rows.Problem)
  | other_length(Strain, steps: Int, wanted: Int)
  | too_many_strains
  | left_out(Strain)
  | bad_order

pub Problem is Shown {
  fn text(self) -> LogLine {
    match self {
      :bad_row(problem) => problem.message
      :bad_strain(strain, problem) => "strain {letter(strain)}: {problem.message}"
      :other_length(strain, steps, wanted) => {
        "strain {letter(strain)} comes to {steps} steps with its holds and repeats, but A to {wanted}"
      }
      :too_many_strains => "a tune has at most four strains"
      :left_out(strain) => "the order leaves out strain {letter(strain)}"
      :bad_order => "an order has one to nine letters, and each names one of the tune's strains"
    }
  }
}

// The strain that a letter stands for, in either case.
fn named(sign: u8) -> Strain? { Strain.of(Int(sign.lower_ascii()) - Int('a')) }

// Fails if this strain doesn't belong in the tune.
fn check(strains: [Row], strain: Strain, letters: Str?) {
  steps = phrases.of(strains[strain]).steps
  wanted = phrases.of(strains[0]).steps
  if steps != wanted { fail Problem.other_length(strain, steps, wanted) }
  if letters is some(typed) and not typed.bytes.any(sign => named(sign) == strain) {
    fail Problem.left_out(strain)
  }
}

fn read_order(letters: Str, strain_count: Int) -> Order {
  var order = List<Strain>()
  for sign in letters.bytes {
    strain = named(sign) else fail Problem.bad_order
    if strain >= strain_count { fail Problem.bad_order }
    order.push(strain)
  }

  Order.of(order) else fail Problem.bad_order
}

spec fn stands_for(sign: u8, strain: Int) -> Bool {
  Int(sign) == Int('A') + strain or Int(sign) == Int('a') + strain
}

// One to nine letters, which name every strain and no other.
spec fn is_order(signs: [u8], strain_count: Int) -> Bool {
  1 <= signs.size <= 9
    and every sign in signs {
      any strain in 0..strain_count { stands_for(sign, strain) }
    }
    and every strain in 0..strain_count {
      any sign in signs { stands_for(sign, strain) }
    }
}

pub spec fn Tune.has_default_order(self) -> Bool {
  @order.size == @strains.size and every at, strain in @order { strain == at }
}

spec fn keeps_order(tune: Tune, letters: Str?) -> Bool {
  if letters is some(typed) {
    tune.order.size == typed.size
      and every at, strain in tune.order { stands_for(typed.bytes[at], strain) }
  } else {
    tune.has_default_order()
  }
}

// `letters` is the order as it was typed. Without it, each strain comes once, from A.
pub fn of(strains: Strains, letters: Str? = none) -> Tune {
  claim succeeds
    == (every row in strains { steps_in(row) == steps_in(strains[0]) }
      and (letters is not some(typed) or is_order(typed.bytes, strains.size)))
  claim if succeeds { result.strains == strains and keeps_order(result, letters) }

  for strain in 0..strains.size { check(strains, strain, letters) }
  order: Order = if letters is some(typed) {
    read_order(typed, strains.size)
  } else {
    List.filled_by(strains.size, strain => strain)
  }

  Tune { strains, order }
}

pub fn parse(text: Str, letters: Str? = none) -> Tune {
  claim if succeeds { keeps_order(result, letters) }
  claim if succeeds {
    result.strains.size == text.split('/').list().size
      and every at, typed in text.split('/').list() { rows.spells_row(typed, result.strains[at]) }
  }

  var strains = List<Row>()
  for typed in text.split('/') {
    strain = Strain.of(strains.size) else fail Problem.too_many_strains
    row = rows.parse(typed) catch problem {
      fail if text.has('/') {
        Problem.bad_strain(strain, problem)
      } else {
        Problem.bad_row(problem)
      }
    }

    // This can't wait for the later strains, or a fault in one of them would be named first.
    strains.push(row)
    check(strains, strain, letters)
  }

  of(strains, letters)
}
