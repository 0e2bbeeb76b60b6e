fn refusal(text: Str) -> Text {
  _ = parse(text) catch problem { return "{problem}" }
  "accepted"
}

expect parse("13-/ 8 .|7").strains == [rows.parse("13-"), rows.parse("8.7")]
expect parse(List.filled(4, "1".repeat(32)).join("/")).strains.size == 4
expect refusal("1/2/3/4/5") == "a tune has at most four strains"

test "a single row is a tune, and keeps its messages" (row: Row) {
  expect parse(row.map(step => step.sign()).join("")).strains == [row]
  expect refusal("139") == "a row has only the pipes 1 to 8, - to hold and . to rest"
}

test "strains are compared after their extra hold and their repeats" {
  expect refusal("123 / 123456")
    == "strain B comes to 12 steps with its holds and repeats, but A to 9"

  // Any other size has a length to itself.
  alike: List<List<Int>> = [
    [1, 2, 4, 7, 8],
    [3, 9],
    [5, 6, 11, 12],
    [13, 14],
    [17, 18],
    [19, 20],
    [23, 24],
    [25, 26],
    [29, 30],
    [31, 32],
  ]
  first = each(1..33)
  for second in 1..33 {
    text = "1".repeat(first) + "/" + "2".repeat(second)
    if first == second or alike.any(sizes => sizes.has(first) and sizes.has(second)) {
      meters = parse(text).strains.map(row => phrases.of(row).meter)
      expect meters[0] == meters[1]
    } else {
      expect parse(text) fails :other_length(1, _, _)
    }
  }
}

test "the first strain at fault is named, whatever is wrong with the later ones" {
  faults: List<Text> = ["", " ", "-1", "19", "123", "1".repeat(33)]
  fault = each(faults)
  later = each(faults + ["1", "1/1/1"])
  expect refusal("1/{fault}/{later}").starts_with("strain B")
  expect refusal("1/1/{fault}/{later}").starts_with("strain C")
  expect refusal("1/1/1/{fault}/{later}").starts_with("strain D")
  expect refusal("/{later}") == "strain A: a row starts with a pipe, from 1 to 8"
}
