test "any pipe can call with any note but its answer, and no other note changes" {
  scale = each(Scale.all)
  pipe: RowPipe = each(1..=8)
  midi: CallNote = each(60..=83)
  retuning: Retuning = Map.of_pairs([(pipe, midi)])
  plain = Tuning(scale)
  if name_of(midi) == plain.note_name(pipe, :inward) {
    expect scale.retuned(retuning) fails Clash { pipe, scale }
    return
  }

  retuned = scale.retuned(retuning)
  expect retuned.note_name(pipe, :outward) == name_of(midi)
  expect (69.0 + 12.0 * (retuned.hertz(pipe, :outward) / 440.0).log2()).is_near(F64(midi), 0.25)
  for other in 0..=8 {
    expect retuned.hertz(other, :inward) == plain.hertz(other, :inward)
    expect other == pipe or retuned.hertz(other, :outward) == plain.hertz(other, :outward)
  }
}

test "a new note is a pure interval from the home note" {
  // Barley's home note is D4, and these are G4, C5 and C4.
  retuned = Scale.barley.retuned(Map.of_pairs([(1, 67), (5, 72), (7, 60)]))
  for (pipe, ratio) in [(1, 4.0 / 3.0), (5, 9.0 / 5.0), (7, 9.0 / 10.0)] {
    expect retuned.hertz(pipe, :outward).is_near(293.665 * ratio, 0.01)
  }
}

test "retuning a pipe to its own call changes nothing" {
  scale = each(Scale.all)
  pipe: RowPipe = each(1..=8)
  own: CallNote = scale.home + scale.outward[pipe]
  expect scale.retuned(Map.of_pairs([(pipe, own)])) == Tuning(scale)
}
