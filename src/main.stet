// The command: it reads the options, and saves or prints what the other modules make.
import cli
import ./dances
import ./giant { Sleep }
import ./performance { Performance }
import ./retunings
import ./seeds
import ./streams
import ./tunes { StrainCount, Tune }
import ./tuning { Retuning, Scale }

// A bare -- ends the options, but in a row it's also two holds.
type Word =
  // pipes 1 to 8, with - to hold and . to rest, in quotes if spaced: "1346 -54."
  // A / separates up to four strains of one length, A to D: "1346-54. / 8767 6-4."
  | signs(Text)
  | dashes

Word is cli.Cli { signs as "ROW", dashes as "--" }

// Plays a harvest dance on reed pipes that a sleeping giant blows, and saves it as a WAV.
data Options {
  words: List<Word>,
  seed: Int?,             // let this number choose the row (with neither, chance chooses)
  strains: StrainCount?,  // how many strains the seed or chance writes, in place of one
  order: Text?,           // which strain each round plays, as in AABB, in place of each in turn
  scale: Scale?,          // how the pipes are tuned, in place of barley or the seed's choice
  retune: List<Text>,     // new notes for pipes to call with, from C4 to B5, as in 2=G4,7=C#5
  sleep: Sleep = :sound,  // how well the giant sleeps
  out: cli.FileOrDash?,   // where the sound goes, in place of dance.wav
  picture: cli.File?,     // also draw the dance, as an SVG
}
  where typed_row(words) is none or seed is none, "give a row or a seed, but not both",
    typed_row(words) is none or strains is none, "give a row or --strains, but not both"

Options is cli.Cli {
  seed as "--seed",
  strains as "--strains",
  order as "--order LETTERS",
  scale as "--scale",
  retune as "--retune PIPE=NOTE",
  sleep as "--sleep",
  out as "-o --out"
}

// No row starts with a hold, so a -- before the row isn't part of it.
fn typed_row(words: [Word]) -> Text? {
  first = try words.find_where(word => word is :signs(_))
  words[first..].map(word => if word is :signs(signs) { signs } else { "--" }).join(" ")
}

// If only the last --retune counted, a pipe that an earlier one names would keep its old note.
fn typed_retuning(options: Options) -> Retuning {
  if options.retune.is_empty() { Map() } else { retunings.parse(options.retune.join(",")) }
}

fn leaves_scale_to_chance(options: Options) -> Bool {
  typed_row(options.words) is none and options.seed is none and options.scale is none
}

// Chance draws again while its seed's scale would get the retuning refused, unless they all would.
fn chance_seed(options: Options, retuning: Retuning) -> Int {
  is_choosy = leaves_scale_to_chance(options) and Scale.all.any(scale => scale.can_take(retuning))
  loop {
    seed = Random.below(100_000)
    scale = seeds.choose(seed, options.strains else 1).scale
    if not is_choosy or scale.can_take(retuning) { return seed }
  }
}

// The tune and the scale, and the seed that chose them if the user typed no row.
fn chosen(options: Options, retuning: Retuning) -> (Tune, Scale, Int?) {
  // Chance never picks a scale that gets the retuning refused, if some scale would take it.
  claim if succeeds and typed_row(options.words) is none and options.seed is none {
    every scale: Scale {
      if options.scale is none and scale.allows(retuning) { result.1.allows(retuning) }
    }
  }

  if typed_row(options.words) is some(typed) {
    return (tunes.parse(typed, options.order), options.scale else :barley, none)
  }

  seed = options.seed else chance_seed(options, retuning)
  choice = seeds.choose(seed, options.strains else 1)
  (tunes.of(choice.strains, options.order), options.scale else choice.scale, seed)
}

fn Options.sound_path(self) -> Path? {
  if @out is some(out) { out.path() } else { "dance.wav" }
}

// Says what couldn't be saved or printed, and returns the exit code.
fn report_faults(faults: [LogLine]) -> u8 {
  for fault in faults { Log.line("reeds: {fault}") }
  if faults.is_empty() { 0 } else { 1 }
}

// Prints the help or what's wrong with the options, and returns the exit code.
fn report_usage(usage: cli.Error) -> u8 {
  code = cli.report(usage)
  streams.check_printed() catch e { return report_faults(["{e}"]) }
  code
}

fn main() -> u8 {
  options = cli.read<Options>("reeds", prints_help: false) catch e { return report_usage(e) }
  retuning = typed_retuning(options) catch problem {
    return cli.report(cli.invalid("reeds", "--retune: {problem.message}"))
  }

  (tune, scale, seed) = chosen(options, retuning) catch problem {
    return cli.report(cli.invalid("reeds", problem.text()))
  }

  var dance = dances.compose(tune, scale, options.sleep) catch unheard {
    return cli.report(cli.invalid("reeds", unheard.text()))
  }

  dance.retune(retuning) catch clash {
    reason: LogLine = if leaves_scale_to_chance(options) {
      "no scale can take it, since in each a pipe would call with the note that it answers with"
    } else {
      clash.text()
    }

    return cli.report(cli.invalid("reeds", "--retune: {reason}"))
  }

  performance = Performance { dance, tune, seed }
  faults = performance.give(options.sound_path(), options.picture?.path()) catch e { ["{e}"] }
  report_faults(faults)
}
