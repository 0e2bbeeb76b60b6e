import ./listening { cents_off, strength }

const plain = Voice { buzz_hertz: 3000.0, throat_hertz: 1200.0 }

fn blown(voice: Voice, hertz: F64, pressure: F64) -> List<F64> {
  var reed = Reed(voice, 1), sound = List<F64>()
  for _ in 0..200 { sound.extend(reed.blow(hertz, pressure)) }
  sound
}

test "a reed sounds the pitch that it's cut for" {
  hertz = each(110.0, 440.0, 1975.0)
  expect cents_off(blown(plain, hertz, 1.0), hertz) == 0
}

test "a reed makes no sound without wind" {
  expect blown(plain, 440.0, 0.0).all(sample => sample == 0.0)
}

test "a harder wind is louder and buzzier" {
  soft = blown(plain, 440.0, 0.3)
  hard = blown(plain, 440.0, 1.0)
  louder = strength(hard, 440.0) / strength(soft, 440.0)
  expect louder > 2.0
  expect strength(hard, 3520.0) / strength(soft, 3520.0) > 1.5 * louder
}

test "a hollow reed has no even overtones" {
  sound = blown(Voice { ..plain, hollow: 1.0 }, 440.0, 1.0)
  expect strength(sound, 880.0) < strength(sound, 1320.0) / 50.0
}
