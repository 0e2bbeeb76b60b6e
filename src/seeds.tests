test "any seed chooses a tune that closes on the chord" (seed: Int) {
  row = choose(seed).row
  expect row.size == 12 or row.size == 16
  expect chord_pipes.has(last_pipe(row)) and row[row.size - 1] == :hold
}

test "seeds choose many rows, in every scale" {
  choices = List.filled_by(200, seed => choose(seed))
  expect Set.of(choices.map(choice => choice.row.map(step => step.sign()).join(""))).size > 190
  expect Set.of(choices.map(choice => choice.scale)).size == Scale.all.size
}
