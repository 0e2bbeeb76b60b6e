import ./dances
import ./giant { Sleep }
import ./retunings
import ./sketches { Sketch }
import ./svg { Element, elements_in }

fn all_named(drawn: [Element], name: Str) -> List<Element> {
  drawn.filter(element => element.name == name)
}

test "the picture has a stroke for every note, and a gust for every breath" {
  tune = tunes.parse(each("1", "8.", "1346-54.", "1-3-5-7"))
  dance = dances.compose(tune, each(tuning.Scale.all), :deep)
  drawn = elements_in(draw(dance, "Oats & beans"))
  expect all_named(drawn, "polyline").size == dance.breaths.sum(breath => breath.notes.size)
  expect all_named(drawn, "polygon").size == dance.breaths.size
  expect all_named(drawn, "text").any(words => words.text.contains("Oats &amp; beans"))
}

data Name { x: F64, y: F64, text: Text }

// Reads back the names that are drawn.
fn names_in(dance: Dance) -> List<Name> {
  drawn = landmarks(dance).flat_map(mark => elements_in(mark.xml()))
  all_named(drawn, "text")
    .map(name => Name { x: name.number("x"), y: name.number("y"), text: name.text })
}

fn names_for(text: Str, letters: Str) -> Text {
  names_in(dances.compose(tunes.parse(text, letters), :barley, :light))
    .map(name => name.text)
    .join(", ")
}

expect names_for("1346-54.", "AA") == "piper, drone, twin, reapers, oxherd"
expect names_for("1346-54. / 1346-54.", "BBA") == "piper B, drone B, twin A, reapers B, oxherd B"

// The names are closest when quiet rounds draw the dance out and noisy ones hurry by.
test "names don't overlap, in any order of a quiet and a noisy strain" {
  size = each(8, 9, 32)
  sleep = each(Sleep.all)
  text = "1" + ".".repeat(size - 1) + "/1" + "-".repeat(size - 1)
  for pattern in 1..511 {
    letters = pattern.to_radix(2, 9).replace("0", "A").replace("1", "B")
    dance = dances.compose(tunes.parse(text, letters), :barley, sleep) catch dances.Unheard { .. } {
      continue
    }

    names = names_in(dance)
    for at, name in names {
      for later in names[at + 1..] {
        // At a font size of 15, allow 18 for a line and 10 for a letter.
        expect (later.y - name.y).abs() >= 18.0 or later.x - name.x >= 10.0 * F64(name.text.size)
      }
    }
  }
}

// Reads back where each stroke of a breath begins, down from the top.
fn depths_in(group: Html) -> List<F64> {
  all_named(elements_in(group.xml()), "polyline").map(line => line.numbers("points")[1])
}

test "a retuned pipe is named anew, and its calls move in the sky while they dance" {
  plain = dances.compose(tunes.parse("1346-54."), :barley, :deep)
  var retuned = copy plain
  retuned.retune(Map.of_pairs([(4, 72)]))  // From A4 up to C5.

  for at, pipe in pipes(plain.tuning) {
    wanted = if at == 3 { pipe.xml().replace(">A4<", ">C5<") } else { pipe.xml() }
    expect draw(retuned, "").contains(wanted)
  }

  plain_sky = sky_of_notes(plain)
  retuned_sky = sky_of_notes(retuned)
  for at, breath in plain.breaths {
    before = depths_in(plain_sky[at])
    after = depths_in(retuned_sky[at])
    is_call = breath.way is :outward and breath.scene.step_ms() is not none
    for number, note in breath.notes {
      rise = if is_call and note.pipe == 4 { 3.0 * semitone_height } else { 0.0 }
      expect (before[number] - after[number]).is_near(rise, 0.01)
    }
  }
}

// A rectangle that holds something in the picture.
data Patch { what: Text, left: F64, right: F64, top: F64, bottom: F64 }

fn Patch.touches(self, other: Patch) -> Bool {
  @left <= other.right and other.left <= @right and @top <= other.bottom and other.top <= @bottom
}

fn patch_around(what: Str, points: [(F64, F64)], stroke_width: F64) -> Patch {
  xs = points.map(point => point.0).sorted_by(x => x)
  ys = points.map(point => point.1).sorted_by(y => y)
  Patch {
    what,
    left: xs[0] - stroke_width / 2.0,
    right: xs[xs.size - 1] + stroke_width / 2.0,
    top: ys[0] - stroke_width / 2.0,
    bottom: ys[ys.size - 1] + stroke_width / 2.0,
  }
}

// All that's written in the picture, but for the numbers on the pipes, which cover what's behind.
fn words_in(drawn: [Element]) -> List<Patch> {
  all_named(drawn, "text").filter(words => words.text.to_int() is none).map(words => {
    // This leaves room for a wide font.
    size = words.number("font-size")
    width = 0.8 * size * F64(words.text.size)
    is_centered = words.attributes.get("text-anchor") == "middle"
    left = words.number("x") - if is_centered { width / 2.0 } else { 0.0 }
    y = words.number("y")
    Patch { what: words.text, left, right: left + width, top: y - size, bottom: y + size / 3.0 }
  })
}

fn notes_in(drawn: [Element]) -> List<Patch> {
  all_named(drawn, "polyline").map(line => {
    points = line.numbers("points").chunks(2).map(point => (point[0], point[1]))
    patch_around("a note", points, line.number("stroke-width"))
  })
}

fn barley_in(drawn: [Element]) -> List<Patch> {
  all_named(drawn, "path").filter(path => path.attributes["d"].starts_with("M0 0v")).map(stalk => {
    [x, y, degrees] = stalk.numbers("transform") else panic("a stalk is moved and then turned")
    lean = degrees.to_radians()
    tip = (x + 25.0 * lean.sin(), y - 25.0 * lean.cos())
    patch_around("barley", [(x, y), tip], stalk.number("stroke-width"))
  })
}

// Reads a picture back, and lists the words that a note or a stalk of barley touches.
fn spoiled_words(dance: Dance) -> List<Text> {
  longest_caption = "A harvest reel in the barley scale, from seed {Int.min_value()}"
  drawn = elements_in(draw(dance, longest_caption))
  words = words_in(drawn)
  notes = notes_in(drawn)
  stalks = barley_in(drawn)
  expect words.size == 2 + names_in(dance).size + 2 * 8
  expect notes.size == dance.breaths.sum(breath => breath.notes.size) and stalks.size > 200

  marks = notes + stalks
  words.filter_map(word => {
    mark = try marks.first_where(mark => mark.touches(word))
    "{mark.what} touches {word.what}"
  })
}

test "high retuned notes stay clear of the players' names" {
  scale: tuning.Scale = each(:barley, :moon)
  var dance = dances.compose(tunes.parse("1346-54. / 8767 6-4."), scale, :deep)
  dance.retune(retunings.parse("4=B5,6=A#5,8=B5" + if scale is :barley { ",1=C4" } else { "" }))
  expect spoiled_words(dance) == []
}

test "the barley stays clear of the pipes' note names" {
  expect spoiled_words(dances.compose(tunes.parse("1346"), :barley, :sound)) == []
}

test "no note and no barley touches a word, in any picture" (
  sketch: Sketch,
  scale: tuning.Scale,
  sleep: Sleep,
  retuning: tuning.Retuning,
) {
  var dance = dances.compose(sketch.tune(), scale, sleep)
  dance.retune(retuning) catch tuning.Clash { .. } { return }
  expect spoiled_words(dance) == []
}

// No scale answers with a B5 or a G#4, and G#4 has one of the widest names.
test "no word is touched when the whole village plays the highest note, or the widest name" {
  var dance =
    dances.compose(tunes.parse(each("1.......", "1... / 8...")), each(tuning.Scale.all), :deep)
  midi: tuning.CallNote = each(83, 68)
  dance.retune(Map.of([1, 2, 3, 4, 5, 6, 7, 8], pipe => (pipe, midi)))
  expect names_in(dance).size == 9 and spoiled_words(dance) == []
}

test "equal intervals have equal heights, from the snore to the highest note" {
  var dance = dances.compose(tunes.parse("12345678"), each(tuning.Scale.all), :deep)
  dance.retune(retunings.parse("4=B5,6=A#5,8=B5,1=C4"))

  var drawn = List<(F64, F64)>()
  for at, group in sky_of_notes(dance) {
    breath = dance.breaths[at]
    airs = air.of(breath)
    for number, depth in depths_in(group) {
      note = breath.notes[number]
      degree = dance.tuning_in(breath.scene).degree(note.pipe, breath.way)
      cents = 1200 * note.player.octave + 100 * degree + airs[note.from].bend_cents(note)
      drawn.push((F64(cents), depth))
    }
  }

  drawn.sort_by(point => point.0)
  (low_cents, low_depth) = drawn[0]
  (high_cents, high_depth) = drawn[drawn.size - 1]
  expect low_depth - high_depth > 300.0
  for (cents, depth) in drawn {
    share = (cents - low_cents) / (high_cents - low_cents)
    expect depth.is_near(low_depth + share * (high_depth - low_depth), 0.11)
  }
}
