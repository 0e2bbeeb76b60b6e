// These tests run the real main on a simulated machine.
import system { FakeEnv }
import server/scenarios { CommandResult, read_file_bytes, run_command }

fn with_tool(scene: fn()) { scenarios.run(main, autostart: false, scene) }

test "a row goes out as a call and comes home as an answer" with scenarios {
  with_tool(() => {
    expect run_command("13 4 - 6. --sleep light") == CommandResult {
      stdout: """
        A harvest jig in the barley scale

        row     1   3   4   -   6   .
        call    D4  F#4 A4  -   D5  .
        answer  C#5 A4  E4  -   C#4 .

        0:00  The giant snores.
        0:06  Enter the piper, at 74 beats a minute.
        0:12  Enter the drone, at 79 beats a minute.
        0:18  Enter the piper's twin, at 91 beats a minute.
        0:23  Enter the reapers, at 109 beats a minute.
        0:27  Enter the oxherd, at 134 beats a minute.
        0:30  Enter the children, at 162 beats a minute.
        0:33  He stirs and pants, and the dance races.
        0:39  He draws one enormous breath, and holds it.
        0:45  He sighs, and the whole village plays the last chord.
        0:55  He sleeps on.

        """,
    }

    expect read_file_bytes("dance.wav") is some(file) and file.starts_with("RIFF")
  })
}

test "two holds that stand by themselves are part of the row" with scenarios {
  with_tool(() => {
    expect run_command("--sleep light 13 -- 54").stdout.contains("row     1   3   -   -   5   4\n")
  })
}

// The row that these arguments ask for, or none if they have an unknown option.
fn row_of(arguments: List<Text>) -> rows.Row? {
  with Env = FakeEnv { arguments, trusts_arguments: true } {
    options = cli.read<Options>("reeds") catch cli.Error { reason: :unknown_option, .. } {
      return none
    }

    chosen(options).0.row
  }
}

// Nothing after a bare -- is an option, and nor is a word that starts as a negative number does.
fn has_option_lookalike(words: [Text]) -> Bool {
  words[..words.find("--") else words.size].any(word => {
    word.starts_with("-")
      and word != "-"
      and not word.starts_with("-2")
      and not word.starts_with("-.2")
  })
}

test "spaces outside quotes never change a row" {
  var typed = "1"
  for _ in 0..4 { typed.add(each("2", "-", ".", " 2", " -", " .")) }

  words: List<Text> = typed.words().map(word => "{word}")
  expect row_of(words) == if has_option_lookalike(words) { none } else { some(rows.parse(typed)) }
}

test "a -- before the row only ends the options" {
  expect row_of(["--", "13", "--", "54"]) == rows.parse("13--54")
  expect row_of(["--seed", "7", "--"]) == seeds.choose(7).row
}

test "a bad row is refused" with scenarios {
  with_tool(() => {
    refusal = run_command("139")
    expect refusal.exit_code == 2
    expect refusal.stderr.contains("a row has only the pipes 1 to 8")
    expect read_file_bytes("dance.wav") is none
  })
}

test "a file that can't be saved is reported" with scenarios {
  with_tool(() => {
    failure = run_command("1 -o nowhere/dance.wav")
    expect failure.exit_code == 1 and failure.stdout == ""
    expect failure.stderr.contains("no such file or folder")
  })
}

test "a seed chooses a row, in the scale that's asked for" with scenarios {
  with_tool(() => {
    expect run_command("--seed 7 --scale moon --sleep light").stdout
      .contains("in the moon scale, from seed 7\n")
    expect run_command("123 --seed 7").exit_code == 2
  })
}

test "the picture is saved, but never over the sound" with scenarios {
  with_tool(() => {
    expect run_command("1 --sleep light --picture dance.svg").exit_code == 0
    expect read_file_bytes("dance.svg") is some(file) and file.starts_with("<svg")

    expect run_command("1 --sleep light --picture ./dance.wav").exit_code == 1
    expect read_file_bytes("dance.wav") is some(kept) and kept.starts_with("RIFF")
  })
}

test "chance's seed is told even if the picture can't be saved" with scenarios {
  with_tool(() => {
    failure = run_command("--sleep light --picture nowhere/dance.svg")
    expect failure.exit_code == 1 and failure.stderr.contains("no such file or folder")
    expect read_file_bytes("dance.wav") is some(file) and file.starts_with("RIFF")
    expect failure.stdout.contains("from seed ")
  })
}
