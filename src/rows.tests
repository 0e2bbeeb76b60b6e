expect parse("1 8-|.,3") == [:open(1), :open(8), :hold, :rest, :open(3)]
expect parse("1".repeat(32)).size == 32
expect parse("1".repeat(33)) fails :too_long

test "a row starts with a pipe" {
  expect parse(each("", " ", "-1", ".1", "...")) fails :no_first_pipe
}

test "a row has no other signs" {
  expect parse(each("10", "19", "1a", "1é", "1\n")) fails :unknown_sign
}

test "a row reads back as it's written" (row: Row) {
  expect parse(row.map(step => step.sign()).join(" ")) == row
}
