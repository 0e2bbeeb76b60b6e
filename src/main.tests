// These tests run the real main on a simulated machine. After the helpers, each subject has its own
// section, with its refusals last.
import clock { FakeRandom }
import system { FakeEnv }
import server/scenarios { CommandResult, read_file_bytes, run_command }
import ./listening
import ./rows
import ./stories { Story }

fn with_tool(scene: fn()) { scenarios.run(main, autostart: false, scene) }

// Expects a run to succeed, and to print this whole story and nothing else.
fn expect_story(arguments: Str, told: Story) {
  expect run_command(arguments) == CommandResult { stdout: told.text() }
}

// What a refused run says. It has to print nothing else, and save nothing.
fn refusal_of(arguments: Str) -> Text {
  refusal = run_command("--picture dance.svg {arguments}")
  expect refusal.exit_code == 2 and refusal.stdout == ""
  expect read_file_bytes("dance.wav") is none and read_file_bytes("dance.svg") is none
  refusal.stderr
}

// What these arguments choose, with no dance made of it.
fn choice_for(arguments: List<Text>) -> Choice {
  with Env = FakeEnv { arguments, trusts_arguments: true } {
    options = cli.read<Options>("reeds")
    chosen(options, typed_retuning(options))
  }
}

// Rows

test "a row goes out as a call and comes home as an answer" with scenarios {
  with_tool(() => {
    expect run_command("13 4 - 6. --sleep light") == CommandResult {
      stdout: """
        A harvest jig in the barley scale

        row     1   3   4   -   6   .
        call    D4  F#4 A4  -   D5  .
        answer  C#5 A4  E4  -   C#4 .

        0:00  The giant snores.
        0:06  Enter the piper, at 74 beats a minute.
        0:12  Enter the drone, at 79 beats a minute.
        0:18  Enter the piper's twin, at 91 beats a minute.
        0:23  Enter the reapers, at 109 beats a minute.
        0:27  Enter the oxherd, at 134 beats a minute.
        0:30  Enter the children, at 162 beats a minute.
        0:33  He stirs and pants, and the dance races.
        0:39  He draws one enormous breath, and holds it.
        0:45  He sighs, and the whole village plays the last chord.
        0:55  He sleeps on.

        """,
    }

    expect read_file_bytes("dance.wav") is some(file) and file.starts_with("RIFF")
  })
}

test "the README's first dance is told as it shows" with scenarios {
  with_tool(() => { expect_story("1346-54.", stories.reel) })
}

test "two holds that stand by themselves are part of the row" with scenarios {
  with_tool(() => { expect_story("--sleep light 13 -- 54", stories.held_jig) })
}

test "the longest and quietest row is danced by the whole village" with scenarios {
  with_tool(() => {
    expect_story("1{".".repeat(31)} --sleep deep", stories.longest_reel)
  })
}

// Nothing after a bare -- is an option, and nor is a word that starts as a negative number does.
fn has_option_lookalike(words: [Text]) -> Bool {
  words[..words.find("--") else words.size].any(word => {
    word.starts_with("-")
      and word != "-"
      and not word.starts_with("-2")
      and not word.starts_with("-.2")
  })
}

test "spaces outside quotes never change a row" {
  var typed = "1"
  for _ in 0..4 { typed.add(each("2", "-", ".", " 2", " -", " .")) }

  words: List<Text> = typed.words().map(word => "{word}")
  if has_option_lookalike(words) {
    expect choice_for(words) fails cli.Error { reason: :unknown_option, .. }
  } else {
    expect choice_for(words).tune.strains[0] == rows.parse(typed)
  }
}

test "a -- before the row only ends the options" {
  expect choice_for(["--", "13", "--", "54"]).tune.strains[0] == rows.parse("13--54")
  expect choice_for(["--seed", "7", "--"]).tune.strains[0] == seeds.choose(7).strains[0]
}

test "a bad row is refused" with scenarios {
  with_tool(() => {
    expect refusal_of("139")
      == "reeds: a row has only the pipes 1 to 8, - to hold and . to rest (see --help)\n"
    expect refusal_of("1".repeat(33)).contains("32 steps")
  })
}

// Strains and their order

test "two strains take turns" with scenarios {
  with_tool(() => {
    expect_story("'1346-54. / 8767 6-4.'", Story { ..stories.two_strains, letters: "ABABABAB" })
  })
}

test "four strains of one length are all heard, even by a light sleeper" with scenarios {
  with_tool(() => {
    arguments = "13 / 8765432 / 4... / 6--8 --sleep light --scale rye"
    expect_story(arguments, Story { ..stories.four_strains, letters: "ABCDA" })
  })
}

test "the rounds follow the order, and start it again" with scenarios {
  with_tool(() => {
    tune = "'468 76- | 543 1-- / 8.8 6.6 | 4.3 1. / 1-3 4-6' --scale ember --sleep deep"
    expect_story("{tune} --order baac", Story { ..stories.three_strains, letters: "BAACBAACB" })
  })
}

test "a strain may wait until late in the dance" with scenarios {
  with_tool(() => {
    arguments = "'1346-54. / 8767 6-4.' --order AAAAAAB"
    expect_story(arguments, Story { ..stories.two_strains, letters: "AAAAAABA" })
  })
}

test "a single row is told without letters, even with an order" with scenarios {
  with_tool(() => { expect_story("1346-54. --order AA", stories.reel) })
}

test "a strain that's empty or of another length is refused by name" with scenarios {
  with_tool(() => {
    expect refusal_of("123 / 123456").contains("strain B")
    expect refusal_of("1346 / 8765 /").contains("strain C")
    expect refusal_of("13 / -- 54").contains("strain B")
  })
}

test "a strain that's left out or never reached is refused by name" with scenarios {
  with_tool(() => {
    expect refusal_of("'1346-54. / 8767 6-4.' --order AAAAAAB --sleep light")
      == "reeds: strain B is never reached, since he bears only 5 rounds (see --help)\n"
    expect refusal_of("1 / 2 / 3 --order ab").contains("strain C")
    expect refusal_of("1/2/9 --order AC").contains("strain B")
    expect refusal_of("--seed 7 --order AB").contains("one of the tune's strains")
  })
}

// Seeds

test "a seed chooses a row, in the scale that's asked for" with scenarios {
  with_tool(() => {
    expect run_command("--seed 7 --scale moon --sleep light").stdout
      .contains("in the moon scale, from seed 7\n")
    expect_story("--seed 7 --scale rye", stories.seed_7_in_rye)
  })
}

test "a seed writes several strains, which follow the order" with scenarios {
  with_tool(() => {
    arguments = "--seed 7 --strains 3 --order cab --sleep light"
    expect_story(arguments, Story { ..stories.seed_7_three_strains, letters: "CABCA" })
  })
}

test "a seed is refused with a typed row" with scenarios {
  with_tool(() => {
    expect refusal_of("123 --seed 7").contains("a row or a seed")
  })
}

test "--strains is from 1 to 4, and only for a seed or chance" with scenarios {
  with_tool(() => {
    for arguments in ["--strains 0", "--strains 5", "13 --strains 1", "13 / 46 --strains 2"] {
      expect refusal_of(arguments).contains("--strains")
    }

    expect refusal_of("--strains 3 --order AC").contains("strain B")
  })
}

// Retuning

test "a retuned pipe calls with its new note, and keeps its answer" with scenarios {
  with_tool(() => {
    // The reel's only B4 is pipe 5's call.
    notes = stories.reel.notes.replace("B4", "C5")
    expect_story("1346-54. --retune 5=C5", Story { ..stories.reel, notes })
  })
}

test "a pipe can be retuned to its own call" with scenarios {
  with_tool(() => { expect_story("1346-54. --retune 5=B4", stories.reel) })
}

test "several pipes are retuned, in every strain" with scenarios {
  with_tool(() => {
    arguments = "'1257 6-4. / 7652 2-1.' --retune 7=C#5,2=G4 --order AABB"
    expect_story(arguments, stories.two_strains_retuned)
  })
}

test "a pipe can be retuned as low as C4, and as high as B5" with scenarios {
  with_tool(() => {
    arguments = "'257 64-' --scale ember --sleep light --retune 5=C4,7=B5"
    expect_story(arguments, stories.ember_jig_retuned)
  })
}

test "a seed's dance can be retuned" with scenarios {
  with_tool(() => {
    expect_story("--seed 7 --retune 7=F5", stories.seed_7_retuned)
  })
}

test "the help shows how to retune" with scenarios {
  with_tool(() => {
    help = run_command("--help").stdout
    expect help.contains("--retune") and help.contains("2=G4,7=C#5")
  })
}

test "several --retune options count as one" with scenarios {
  with_tool(() => {
    expect refusal_of("25 --retune 5=C5 --retune 5=G4").contains("--retune")
    expect_story("25 --retune 5=C5 --retune 2=G4 --sleep light", stories.two_pipes_retuned)
  })
}

test "a retuning that's empty, badly written, out of range or doubled is refused" with scenarios {
  with_tool(() => {
    for typed in ["", "''", "5=Bb4", "5=C5, 2=G4", "-1=C5", "9=C5", "5=C6", "5=C5,5=G4"] {
      expect refusal_of("1346-54. --retune {typed}").contains("--retune")
    }
  })
}

test "a pipe can't call with its answer, even if the tune never opens it" with scenarios {
  with_tool(() => {
    expect refusal_of("1346 --retune 2=G4,5=F#4")
      == "reeds: --retune: pipe 5 answers with that note in the barley scale, "
        + "and has to call with another (see --help)\n"
    expect refusal_of("--seed 7 --retune 3=C5").contains("in the moon scale")
  })
}

// Retuning, when chance chooses the scale

test "the help's own retuning isn't refused by chance" with scenarios {
  with_tool(() => {
    Random.below.answer_next(4)  // This seed's scale is rye, where pipe 2 answers with G4.
    performed = run_command("--retune 2=G4,7=C#5 --sleep light")
    expect performed.stderr == "" and performed.exit_code == 0
  })
}

// A retuning that this scale refuses, and the other three take.
table clash_in(scale: Scale) -> Str {
  :barley => "5=F#4"
  :rye    => "2=G4"
  :moon   => "3=C5"
  :ember  => "1=D#5"
}

test "chance chooses among all the scales that take the retuning, and its seed chooses the same" {
  with Random = FakeRandom.new() {
    clashing = Scale.all.filter(_ => each(false, true))
    if clashing.size == Scale.all.size { return }

    var arguments: List<Text> = ["--strains", each("1", "4")], picked = Set<Scale>()
    for scale in clashing { arguments += ["--retune", "{clash_in(scale)}"] }
    for _ in 0..60 {
      choice = choice_for(arguments)
      seed = choice.seed else panic("chance tells its seed")
      expect choice_for(arguments + ["--seed", "{seed}"]) == choice
      picked.add(choice.scale)
    }

    expect picked == Set.of(Scale.all).difference(Set.of(clashing))
  }
}

test "a retuning that no scale can take is refused, without naming chance's scale" with scenarios {
  with_tool(() => {
    expect refusal_of("--retune 1=A4,2=B4,3=B4")
      == "reeds: --retune: no scale can take it, since in each a pipe would call "
        + "with the note that it answers with (see --help)\n"

    // A fault in the order is named first.
    expect refusal_of("--strains 2 --order AAAAAAAAB --sleep light --retune 1=A4,2=B4,3=B4")
      .contains("strain B is never reached")
  })
}

test "chance never overrules a row, a seed, a scale or an order that's given" with scenarios {
  with_tool(() => {
    for given in ["--seed 4", "--scale rye", "1346 --scale rye"] {
      expect refusal_of("{given} --retune 2=G4,7=C#5")
        == "reeds: --retune: pipe 2 answers with that note in the rye scale, "
          + "and has to call with another (see --help)\n"
    }

    expect refusal_of("--strains 2 --order AAAAAAAAB --sleep light --retune 2=G4,7=C#5")
      .contains("strain B is never reached")
  })
}

// The last chord, in the saved sound

fn faint_in_saved_chord(scale: Scale) -> List<Text> {
  file = read_file_bytes("dance.wav") else panic("the sound was saved")
  sound = List.filled_by((file.size - 44) / 2, at => {
    i16.wrap(file.le16(44 + 2 * at) else panic("a sample has two bytes"))
  })

  listening.faint_in_last_chord(sound, scale)
}

test "the piper is heard in the last chord of seed 22" with scenarios {
  with_tool(() => {
    expect_story("--seed 22", stories.seed_22)
    expect faint_in_saved_chord(:ember) == []
  })
}

test "a light sleeper's jig in the moon scale ends with the whole chord" with scenarios {
  with_tool(() => {
    expect_story("'468 76- | 543 1--' --scale moon --sleep light", stories.moon_jig)
    expect faint_in_saved_chord(:moon) == []
  })
}

test "a tune that's retuned to another key still ends with the whole home chord" with scenarios {
  with_tool(() => {
    expect_story("1346 --retune 1=C4,3=G4", stories.short_reel_retuned)
    expect faint_in_saved_chord(:barley) == []
  })
}

test "a dance that's retuned high and low is told, drawn and ended in full" with scenarios {
  with_tool(() => {
    tune = "'1346-54. / 8767 6-4.' --sleep deep --picture a.svg"
    expect_story("{tune} --retune 4=B5,6=A#5,8=B5,1=C4", stories.deep_barley_retuned)
    expect read_file_bytes("a.svg") is some(file) and file.starts_with("<svg")
    expect faint_in_saved_chord(:barley) == []
  })
}

test "a dance with the highest notes of all is told, drawn and ended in full" with scenarios {
  with_tool(() => {
    tune = "'1346-54. / 8767 6-4.' --sleep deep --picture a.svg"
    expect_story("{tune} --scale moon --retune 4=B5,6=A#5,8=B5", stories.deep_moon_retuned)
    expect read_file_bytes("a.svg") is some(file) and file.starts_with("<svg")
    expect faint_in_saved_chord(:moon) == []
  })
}

// Saving

test "the picture is saved, but never over the sound" with scenarios {
  with_tool(() => {
    expect run_command("1 --sleep light --picture dance.svg").exit_code == 0
    expect read_file_bytes("dance.svg") is some(file) and file.starts_with("<svg")

    expect run_command("1 --sleep light --picture ./dance.wav").exit_code == 1
    expect read_file_bytes("dance.wav") is some(kept) and kept.starts_with("RIFF")
  })
}

test "a picture with the sound's name loses neither the sound nor the story" with scenarios {
  with_tool(() => {
    expect run_command("8.7-6 --sleep light --picture dance.wav") == CommandResult {
      exit_code: 1,
      stdout: stories.jig_with_a_rest.text(),
      stderr: "reeds: the picture would overwrite the sound, so it wasn't saved\n",
    }

    expect read_file_bytes("dance.wav") is some(file) and file.starts_with("RIFF")
  })
}

test "a file that can't be saved is reported" with scenarios {
  with_tool(() => {
    failure = run_command("1 -o nowhere/dance.wav")
    expect failure.exit_code == 1 and failure.stdout == ""
    expect failure.stderr.contains("no such file or folder")
  })
}

test "chance's seed is told even if the picture can't be saved" with scenarios {
  with_tool(() => {
    failure = run_command("--sleep light --picture nowhere/dance.svg")
    expect failure.exit_code == 1 and failure.stderr.contains("no such file or folder")
    expect read_file_bytes("dance.wav") is some(file) and file.starts_with("RIFF")
    expect failure.stdout.contains("from seed ")
  })
}
