import ./tunes

fn signs(row: Row) -> Text { row.map(step => step.sign()).join("") }

test "any seed chooses a tune that closes on the chord" (seed: Int) {
  row = choose(seed).strains[0]
  expect row.size == 12 or row.size == 16
  expect chord_pipes.has(last_pipe(row)) and row[row.size - 1] == :hold
}

test "seeds choose many rows, in every scale" {
  choices = List.filled_by(200, seed => choose(seed))
  expect Set.of(choices.map(choice => signs(choice.strains[0]))).size > 190
  expect Set.of(choices.map(choice => choice.scale)).size == Scale.all.size
}

test "a seed's strains all differ, and share A's length and close" (seed: Int) {
  strains = choose(seed, 4).strains
  first = strains[0]
  expect Set.of(strains.map(row => signs(row))).size == 4
  for row in strains {
    expect row.size == first.size and row.last_items(row.size / 4) == first.last_items(row.size / 4)
  }

  expect tunes.parse(strains.map(row => signs(row)).join("/")).strains == strains
}

test "asking a seed for more strains only adds to them" (seed: Int, count: StrainCount) {
  all = choose(seed, 4)
  expect choose(seed, count) == Choice { ..all, strains: copy all.strains[..count] }
}

fn beginning(seed: Int) -> Text {
  choice = choose(seed, 4)
  "{signs(choice.strains[0])} {choice.scale.name}"
}

// Somebody may have written these seeds down, from before there were strains.
expect beginning(0) == "4576868645764-6- moon"
expect beginning(7) == "34687634686- moon"
expect beginning(22) == "34546734543- ember"
expect beginning(99_999) == "3124312431246-8- ember"
