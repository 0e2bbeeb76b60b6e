expect parse("5=C5") == Map.of_pairs([(5, 72)])
expect parse("7=C#5,2=G4") == Map.of_pairs([(2, 67), (7, 73)])

test "every pipe can be given every note from C4 to B5" {
  pipe: RowPipe = each(1..=8)
  names = "C4 C#4 D4 D#4 E4 F4 F#4 G4 G#4 A4 A#4 B4 C5 C#5 D5 D#5 E5 F5 F#5 G5 G#5 A5 A#5 B5"
  for at, name in names.words().list() {
    expect parse("{pipe}={name}") == Map.of_pairs([(pipe, CallNote(60 + at))])
  }
}

test "each entry is a pipe from 1 to 8, and then =" {
  for text in ["", ",", "5", "=C5", "0=C5", "9=C5", "05=C5", "+5=C5", "5:C5", "5 =C5", " 5=C5"] {
    expect parse(text) fails :bad_form
    expect parse("2=G4,{text}") fails :bad_form
    expect parse("{text},2=G4") fails :bad_form
  }
}

test "a note is in range, and spelled as the story spells it" {
  name = each("", "B3", "C6", "Bb4", "E#4", "B#4", "c5", "C", "H4", "C05", "C5 ", "C♯5", "C5=D5")
  expect parse("5={name}") fails :bad_note
}

expect parse("5=C5,2=G4,5=G4") fails :named_twice
expect parse("5=C5,5=C5") fails :named_twice
