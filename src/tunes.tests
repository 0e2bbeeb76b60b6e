fn refusal(text: Str, letters: Str? = none) -> Text {
  _ = parse(text, letters) catch problem { return "{problem}" }
  "accepted"
}

expect parse("13-/ 8 .|7").strains == [rows.parse("13-"), rows.parse("8.7")]
expect parse(List.filled(4, "1".repeat(32)).join("/")).strains.size == 4
expect refusal("1/2/3/4/5") == "a tune has at most four strains"

test "a single row is a tune, and keeps its messages" (row: Row) {
  expect parse(row.map(step => step.sign()).join("")).strains == [row]
  expect refusal("139") == "a row has only the pipes 1 to 8, - to hold and . to rest"
}

test "strains are compared after their extra hold and their repeats" {
  expect refusal("123 / 123456")
    == "strain B comes to 12 steps with its holds and repeats, but A to 9"

  // Any other size has a length to itself.
  alike: List<List<Int>> = [
    [1, 2, 4, 7, 8],
    [3, 9],
    [5, 6, 11, 12],
    [13, 14],
    [17, 18],
    [19, 20],
    [23, 24],
    [25, 26],
    [29, 30],
    [31, 32],
  ]
  first = each(1..33)
  for second in 1..33 {
    text = "1".repeat(first) + "/" + "2".repeat(second)
    if first == second or alike.any(sizes => sizes.has(first) and sizes.has(second)) {
      meters = parse(text).strains.map(row => phrases.of(row).meter)
      expect meters[0] == meters[1]
    } else {
      expect parse(text) fails :other_length(1, _, _)
    }
  }
}

test "the first strain at fault is named, whatever is wrong with the later ones" {
  faults: List<Text> = ["", " ", "-1", "19", "123", "1".repeat(33)]
  fault = each(faults)
  later = each(faults + ["1", "1/1/1"])
  expect refusal("1/{fault}/{later}").starts_with("strain B")
  expect refusal("1/1/{fault}/{later}").starts_with("strain C")
  expect refusal("1/1/1/{fault}/{later}").starts_with("strain D")
  expect refusal("/{later}") == "strain A: a row starts with a pipe, from 1 to 8"
}

expect parse("1/2/3").order == [0, 1, 2]
expect parse("1/2/3/4", "dAaBCcbDd").order == [3, 0, 0, 1, 2, 2, 1, 3, 3]

test "the order starts again when it runs out" {
  tune = parse("1/2/3", "baac")
  expect List.filled_by(9, round => tune.strain_in(round)) == [1, 0, 0, 2, 1, 0, 0, 2, 1]
}

test "an order names every strain" {
  expect refusal("1/2/3/4", "DDA") == "the order leaves out strain B"
  expect parse("1/2", each("A", "AC", "a2")) fails :left_out(1)
  expect parse("1", each("", "B")) fails :left_out(0)
  expect parse("1/2/9", "AC") fails :left_out(1)
  expect parse("1/9/3", "AB") fails :bad_strain(1, _)
}

test "an order has at most nine letters, and nothing but the tune's" {
  expect parse(
    "1/2",
    each("ABC", "ABE", "A B", "AB1", "AB`", "AB@", "ABé", "ABABABABAB"),
  ) fails :bad_order
}
