import ./dances
import ./giant { Sleep }

test "the picture has a stroke for every note, and a gust for every breath" {
  tune = tunes.parse(each("1", "8.", "1346-54.", "1-3-5-7"))
  dance = dances.compose(tune, each(tuning.Scale.all), :deep)
  svg = draw(dance, "Oats & beans")
  expect svg.count("<polyline") == dance.breaths.sum(breath => breath.notes.size)
  expect svg.count("<polygon") == dance.breaths.size
  expect svg.contains("Oats &amp; beans")
}

data Name { x: F64, y: F64, text: Text }

// Reads back the names that are drawn.
fn names_in(dance: Dance) -> List<Name> {
  landmarks(dance).filter_map(mark => {
    xml = mark.xml()
    [_, x, _, y, rest] = xml.split_in(quotes).list() else return none
    Name { x: try x.to_float(), y: try y.to_float(), text: rest[1..].trim_suffix("</text>") }
  })
}

const quotes = ascii_set("'\"")

fn names_for(text: Str, letters: Str) -> Text {
  names_in(dances.compose(tunes.parse(text, letters), :barley, :light))
    .map(name => name.text)
    .join(", ")
}

expect names_for("1346-54.", "AA") == "piper, drone, twin, reapers, oxherd"
expect names_for("1346-54. / 1346-54.", "BBA") == "piper B, drone B, twin A, reapers B, oxherd B"

// The names are closest when quiet rounds draw the dance out and noisy ones hurry by.
test "names don't overlap, in any order of a quiet and a noisy strain" {
  size = each(8, 9, 32)
  sleep = each(Sleep.all)
  text = "1" + ".".repeat(size - 1) + "/1" + "-".repeat(size - 1)
  for pattern in 1..511 {
    letters = pattern.to_radix(2, 9).replace("0", "A").replace("1", "B")
    dance = dances.compose(tunes.parse(text, letters), :barley, sleep) catch dances.Unheard { .. } {
      continue
    }

    names = names_in(dance)
    for at, name in names {
      for later in names[at + 1..] {
        // At a font size of 15, allow 18 for a line and 10 for a letter.
        expect (later.y - name.y).abs() >= 18.0 or later.x - name.x >= 10.0 * F64(name.text.size)
      }
    }
  }
}

// Reads back where each stroke of a breath begins, down from the top.
fn depths_in(group: Html) -> List<F64> {
  xml = group.xml()
  xml.split_text("<polyline").list()[1..].map(line => {
    line.split_in(point_ends).get(2)?.to_float() else panic("a stroke has a point")
  })
}

const point_ends = ascii_set(", ")

test "a retuned pipe is named anew, and its calls move in the sky while they dance" {
  plain = dances.compose(tunes.parse("1346-54."), :barley, :deep)
  var retuned = copy plain
  retuned.retune(Map.of_pairs([(4, 72)]))  // From A4 up to C5.

  for at, pipe in pipes(plain.tuning) {
    wanted = if at == 3 { pipe.xml().replace(">A4<", ">C5<") } else { pipe.xml() }
    expect draw(retuned, "").contains(wanted)
  }

  plain_sky = sky_of_notes(plain)
  retuned_sky = sky_of_notes(retuned)
  for at, breath in plain.breaths {
    before = depths_in(plain_sky[at])
    after = depths_in(retuned_sky[at])
    is_call = breath.way is :outward and breath.scene.step_ms() is not none
    for number, note in breath.notes {
      rise = if is_call and note.pipe == 4 { 3.0 * semitone_height } else { 0.0 }
      expect (before[number] - after[number]).is_near(rise, 0.01)
    }
  }
}
