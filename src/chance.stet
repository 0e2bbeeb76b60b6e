// Draws a seed when the user gives neither a row nor a seed.
import ./seeds
import ./tunes { StrainCount }
import ./tuning { Retuning, Scale }

const seed_count = 100_000

// If no scale can take the retuning, there's still a seed, so that the order can be checked.
pub data Draw { seed: Int, no_scale_fits: Bool = false }

// Draws again while the seed's scale would get the retuning refused, unless they all would.
pub fn draw(strains: StrainCount, retuning: Retuning) -> Draw {
  no_scale_fits = not Scale.all.any(scale => scale.can_take(retuning))
  loop {
    seed = Random.below(seed_count)
    if no_scale_fits or seeds.choose(seed, strains).scale.can_take(retuning) {
      return Draw { seed, no_scale_fits }
    }
  }
}

pub data NoScaleFits {}

pub NoScaleFits is Shown {
  fn text(self) -> LogLine {
    "no scale can take it, since in each a pipe would call with the note that it answers with"
  }
}
