// The whole stories that main.tests expects, so that a test there need only show what it's about.

// When each newcomer enters and at what pace, and then when he pants, gasps, sighs and sleeps on.
pub data Times { entries: Text, paces: List<Int>, ending: Text }

// `notes` is all that's told before the times, and `letters` has each round's, if they're told.
// A test of the order gives the letters itself.
pub data Story { notes: Text, letters: Text = "", times: Times }

const newcomers: [Str; 9] = [
  "piper",
  "drone",
  "piper's twin",
  "reapers",
  "oxherd",
  "children",
  "threshers",
  "miller",
  "larks",
]

pub fn Story.text(self) -> Text {
  var told = "{@notes}\n\n0:00  The giant snores.\n"
  for round, time in @times.entries.words().list() {
    strain = if @letters.is_empty() { "" } else { " for strain {@letters[round..round + 1]}" }
    pace = @times.paces[round]
    told.add("{time}  Enter the {newcomers[round]}{strain}, at {pace} beats a minute.\n")
  }

  [pants, gasps, sighs, sleeps] = @times.ending.words().list() else panic("it ends in four parts")
  told + """
    {pants}  He stirs and pants, and the dance races.
    {gasps}  He draws one enormous breath, and holds it.
    {sighs}  He sighs, and the whole village plays the last chord.
    {sleeps}  He sleeps on.

    """
}

// Typed rows

pub const reel = Story {
  notes: """
    A harvest reel in the barley scale

    row     1   3   4   6   -   5   4   .
    call    D4  F#4 A4  D5  -   B4  A4  .
    answer  C#5 A4  E4  C#4 -   F#4 E4  .
    """,
  times: Times {
    entries: "0:06 0:10 0:14 0:18 0:21 0:24 0:26 0:29",
    paces: [111, 115, 125, 138, 161, 187, 214, 245],
    ending: "0:30 0:35 0:41 0:51",
  },
}

pub const short_reel_retuned = Story {
  notes: """
    A harvest reel in the barley scale

    row     1   3   4   6
    call    C4  G4  A4  D5
    answer  C#5 A4  E4  C#4
    """,
  times: Times {
    entries: "0:06 0:10 0:14 0:18 0:21 0:24 0:26 0:28",
    paces: [111, 115, 125, 139, 163, 188, 217, 247],
    ending: "0:30 0:34 0:40 0:51",
  },
}

pub const moon_jig = Story {
  notes: """
    A harvest jig in the moon scale

    row     4   6   8   7   6   -   5   4   3   1   -   -
    call    G4  C5  E5  D5  C5  -   B4  G4  E4  C4  -   -
    answer  E4  C4  A3  B3  C4  -   D4  E4  C5  A4  -   -
    """,
  times: Times {
    entries: "0:06 0:12 0:18 0:23 0:27",
    paces: [74, 80, 93, 112, 140],
    ending: "0:30 0:36 0:42 0:53",
  },
}

pub const ember_jig_retuned = Story {
  notes: """
    A harvest jig in the ember scale

    row     2   5   7   6   4   -
    call    F#4 C4  B5  E5  B4  -
    answer  C5  A4  C4  D#4 F#4 -
    """,
  times: Times {
    entries: "0:06 0:12 0:18 0:23 0:27",
    paces: [74, 80, 93, 112, 139],
    ending: "0:30 0:37 0:43 0:53",
  },
}

pub const held_jig = Story {
  notes: """
    A harvest jig in the barley scale

    row     1   3   -   -   5   4
    call    D4  F#4 -   -   B4  A4
    answer  C#5 A4  -   -   F#4 E4
    """,
  times: Times {
    entries: "0:06 0:12 0:18 0:23 0:27",
    paces: [74, 80, 93, 113, 141],
    ending: "0:30 0:36 0:42 0:53",
  },
}

pub const jig_with_a_rest = Story {
  notes: """
    A harvest jig in the barley scale

    row     8   .   7   -   6
    call    F#5 .   E5  -   D5
    answer  A3  .   B3  -   C#4
    """,
  times: Times {
    entries: "0:06 0:12 0:18 0:23 0:27 0:30",
    paces: [74, 79, 92, 109, 136, 165],
    ending: "0:33 0:39 0:45 0:55",
  },
}

pub const two_pipes_retuned = Story {
  notes: """
    A harvest reel in the barley scale

    row     2   5
    call    G4  C5
    answer  B4  F#4
    """,
  times: Times {
    entries: "0:06 0:10 0:14 0:17 0:20",
    paces: [111, 120, 139, 167, 214],
    ending: "0:22 0:26 0:32 0:42",
  },
}

pub const longest_reel = Story {
  notes: """
    A harvest reel in the barley scale

    row     1   .   .   .   .   .   .   .   .   .   .   .   .   .   .   .   .   .   .   .   .   .   .   .   .   .   .   .   .   .   .   .
    call    D4  .   .   .   .   .   .   .   .   .   .   .   .   .   .   .   .   .   .   .   .   .   .   .   .   .   .   .   .   .   .   .
    answer  C#5 .   .   .   .   .   .   .   .   .   .   .   .   .   .   .   .   .   .   .   .   .   .   .   .   .   .   .   .   .   .   .
    """,
  times: Times {
    entries: "0:06 0:23 0:40 0:56 1:12 1:27 1:40 1:52 2:03",
    paces: [111, 111, 115, 119, 129, 142, 155, 169, 184],
    ending: "2:13 2:18 2:24 2:34",
  },
}

// Typed strains

pub const two_strains = Story {
  notes: """
    A harvest reel in the barley scale

    row A   1   3   4   6   -   5   4   .
    call    D4  F#4 A4  D5  -   B4  A4  .
    answer  C#5 A4  E4  C#4 -   F#4 E4  .

    row B   8   7   6   7   6   -   4   .
    call    F#5 E5  D5  E5  D5  -   A4  .
    answer  A3  B3  C#4 B3  C#4 -   E4  .
    """,
  times: reel.times,
}

pub const two_strains_retuned = Story {
  notes: """
    A harvest reel in the barley scale

    row A   1   2   5   7   6   -   4   .
    call    D4  G4  B4  C#5 D5  -   A4  .
    answer  C#5 B4  F#4 B3  C#4 -   E4  .

    row B   7   6   5   2   2   -   1   .
    call    C#5 D5  B4  G4  G4  -   D4  .
    answer  B3  C#4 F#4 B4  B4  -   C#5 .
    """,
  letters: "AABBAABB",
  times: reel.times,
}

pub const deep_barley_retuned = Story {
  notes: """
    A harvest reel in the barley scale

    row A   1   3   4   6   -   5   4   .
    call    C4  F#4 B5  A#5 -   B4  B5  .
    answer  C#5 A4  E4  C#4 -   F#4 E4  .

    row B   8   7   6   7   6   -   4   .
    call    B5  E5  A#5 E5  A#5 -   B5  .
    answer  A3  B3  C#4 B3  C#4 -   E4  .
    """,
  letters: "ABABABABA",
  times: Times {
    entries: "0:06 0:10 0:14 0:18 0:22 0:25 0:27 0:30 0:32",
    paces: [111, 114, 120, 131, 147, 165, 186, 208, 232],
    ending: "0:34 0:39 0:45 0:55",
  },
}

pub const deep_moon_retuned = Story {
  notes: """
    A harvest reel in the moon scale

    row A   1   3   4   6   -   5   4   .
    call    C4  E4  B5  A#5 -   B4  B5  .
    answer  A4  C5  E4  C4  -   D4  E4  .

    row B   8   7   6   7   6   -   4   .
    call    B5  D5  A#5 D5  A#5 -   B5  .
    answer  A3  B3  C4  B3  C4  -   E4  .
    """,
  letters: "ABABABABA",
  times: deep_barley_retuned.times,
}

pub const three_strains = Story {
  notes: """
    A harvest jig in the ember scale

    row A   4   6   8   7   6   -   5   4   3   1   -   -
    call    B4  E5  G5  F#5 E5  -   C5  B4  G4  E4  -   -
    answer  F#4 D#4 B3  C4  D#4 -   A4  F#4 B4  D#5 -   -

    row B   8   .   8   6   .   6   4   .   3   1   .
    call    G5  .   G5  E5  .   E5  B4  .   G4  E4  .
    answer  B3  .   B3  D#4 .   D#4 F#4 .   B4  D#5 .

    row C   1   -   3   4   -   6
    call    E4  -   G4  B4  -   E5
    answer  D#5 -   B4  F#4 -   D#4
    """,
  times: Times {
    entries: "0:06 0:12 0:18 0:24 0:30 0:34 0:39 0:43 0:46",
    paces: [74, 75, 80, 87, 97, 106, 118, 130, 145],
    ending: "0:50 0:57 1:03 1:13",
  },
}

pub const four_strains = Story {
  notes: """
    A harvest reel in the rye scale

    row A   1   3
    call    G4  B4
    answer  A4  F4

    row B   8   7   6   5   4   3   2
    call    B5  A5  G5  F5  D5  B4  A4
    answer  A5  D5  F5  G5  C5  F4  G4

    row C   4   .   .   .
    call    D5  .   .   .
    answer  C5  .   .   .

    row D   6   -   -   8
    call    G5  -   -   B5
    answer  F5  -   -   A5
    """,
  times: Times {
    entries: "0:06 0:10 0:14 0:17 0:20",
    paces: [111, 120, 139, 155, 204],
    ending: "0:22 0:26 0:32 0:43",
  },
}

// Seeds

pub const seed_22 = Story {
  notes: """
    A harvest jig in the ember scale, from seed 22

    row     3   4   5   4   6   7   3   4   5   4   3   -
    call    G4  B4  C5  B4  E5  F#5 G4  B4  C5  B4  G4  -
    answer  B4  F#4 A4  F#4 D#4 C4  B4  F#4 A4  F#4 B4  -
    """,
  times: Times {
    entries: "0:06 0:12 0:18 0:24 0:29 0:33 0:37 0:40",
    paces: [74, 77, 83, 93, 106, 121, 137, 155],
    ending: "0:43 0:50 0:56 1:06",
  },
}

pub const seed_7_retuned = Story {
  notes: """
    A harvest jig in the moon scale, from seed 7

    row     3   4   6   8   7   6   3   4   6   8   6   -
    call    E4  G4  C5  E5  F5  C5  E4  G4  C5  E5  C5  -
    answer  C5  E4  C4  A3  B3  C4  C5  E4  C4  A3  C4  -
    """,
  times: seed_22.times,
}

pub const seed_7_in_rye = Story {
  notes: """
    A harvest jig in the rye scale, from seed 7

    row     3   4   6   8   7   6   3   4   6   8   6   -
    call    B4  D5  G5  B5  A5  G5  B4  D5  G5  B5  G5  -
    answer  F4  C5  F5  A5  D5  F5  F4  C5  F5  A5  F5  -
    """,
  times: seed_22.times,
}

pub const seed_7_three_strains = Story {
  notes: """
    A harvest jig in the moon scale, from seed 7

    row A   3   4   6   8   7   6   3   4   6   8   6   -
    call    E4  G4  C5  E5  D5  C5  E4  G4  C5  E5  C5  -
    answer  C5  E4  C4  A3  B3  C4  C5  E4  C4  A3  C4  -

    row B   3   2   4   3   -   4   3   2   4   8   6   -
    call    E4  D4  G4  E4  -   G4  E4  D4  G4  E5  C5  -
    answer  C5  B4  E4  C5  -   E4  C5  B4  E4  A3  C4  -

    row C   3   4   5   4   2   4   3   4   5   8   6   -
    call    E4  G4  B4  G4  D4  G4  E4  G4  B4  E5  C5  -
    answer  C5  E4  D4  E4  B4  E4  C5  E4  D4  A3  C4  -
    """,
  times: Times {
    entries: "0:06 0:12 0:18 0:23 0:27",
    paces: [74, 80, 93, 112, 138],
    ending: "0:30 0:37 0:43 0:53",
  },
}
