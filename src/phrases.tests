import ./rows { Step }

fn shape(text: Str) -> (Meter, Int) {
  phrase = of(rows.parse(text))
  (phrase.meter, phrase.steps)
}

expect shape("1") == (:reel, 8)
expect shape("123") == (:jig, 9)
expect shape("12345") == (:jig, 12)
expect shape("1234567") == (:reel, 8)
expect shape("1".repeat(31)) == (:reel, 32)

test "a hold carries on a pipe or a rest" {
  expect of(rows.parse("1--.-2-")).tones
    == [Tone { pipe: 1, from: 0, until: 3 }, Tone { pipe: 2, from: 5, until: 8 }]
}

test "a phrase begins with its row, and is whole beats" (row: Row) {
  phrase = of(row)
  expect phrase.steps % phrase.meter.steps_per_beat == 0
  for at, step in row {
    begun = phrase.tones.filter(tone => tone.from == at).map(tone => Step.open(tone.pipe))
    if step is :open(_) { expect begun == [step] } else { expect begun.is_empty() }
  }
}

test "an opening cuts a held pipe short" {
  tones: List<Tone> = [Tone { pipe: 1, from: 0, until: 1 }, Tone { pipe: 2, from: 1, until: 2 }]
  expect of(rows.parse("12-3")).opening(1) == Phrase { meter: :reel, steps: 2, tones }
}
