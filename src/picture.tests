import ./dances
import ./tunes

test "the picture has a stroke for every note, and a gust for every breath" {
  tune = tunes.parse(each("1", "8.", "1346-54.", "1-3-5-7"))
  dance = dances.compose(tune, each(Scale.all), :deep)
  svg = draw(dance, "Oats & beans")
  expect svg.count("<polyline") == dance.breaths.sum(breath => breath.notes.size)
  expect svg.count("<polygon") == dance.breaths.size
  expect svg.contains("Oats &amp; beans")
}
