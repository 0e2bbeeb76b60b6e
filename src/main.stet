// The command: it reads the options, has the dance that they ask for performed, and reports faults.
import cli
import ./chance
import ./dances
import ./giant { Sleep }
import ./performance { Performance }
import ./retunings
import ./seeds
import ./streams
import ./tunes { StrainCount, Tune }
import ./tuning { Retuning, Scale }

// A bare -- ends the options, but in a row it's also two holds.
type Word =
  // pipes 1 to 8, with - to hold and . to rest, in quotes if spaced: "1346 -54."
  // A / separates up to four strains of one length, A to D: "1346-54. / 8767 6-4."
  | signs(Text)
  | dashes

Word is cli.Cli { signs as "ROW", dashes as "--" }

// Plays a harvest dance on reed pipes that a sleeping giant blows, and saves it as a WAV.
data Options {
  words: List<Word>,
  seed: Int?,             // let this number choose the row (with neither, chance chooses)
  strains: StrainCount?,  // how many strains the seed or chance writes, in place of one
  order: Text?,           // which strain each round plays, as in AABB, in place of each in turn
  scale: Scale?,          // how the pipes are tuned, in place of barley or the seed's choice
  retune: List<Text>,     // new notes for pipes to call with, from C4 to B5, as in 2=G4,7=C#5
  sleep: Sleep = :sound,  // how well the giant sleeps
  out: cli.FileOrDash?,   // where the sound goes, in place of dance.wav
  picture: cli.File?,     // also draw the dance, as an SVG
}
  where typed_row(words) is none or seed is none, "give a row or a seed, but not both",
    typed_row(words) is none or strains is none, "give a row or --strains, but not both"

Options is cli.Cli {
  seed as "--seed",
  strains as "--strains",
  order as "--order LETTERS",
  scale as "--scale",
  retune as "--retune PIPE=NOTE",
  sleep as "--sleep",
  out as "-o --out"
}

// No row starts with a hold, so a -- before the row isn't part of it.
fn typed_row(words: [Word]) -> Text? {
  first = try words.find_where(word => word is :signs(_))
  words[first..].map(word => if word is :signs(signs) { signs } else { "--" }).join(" ")
}

// If only the last --retune counted, a pipe that an earlier one names would keep its old note.
fn typed_retuning(options: Options) -> Retuning {
  if options.retune.is_empty() { Map() } else { retunings.parse(options.retune.join(",")) }
}

fn sound_path(options: Options) -> Path? {
  if options.out is some(out) { out.path() } else { "dance.wav" }
}

// `seed` chose the tune, if the user typed no row. `no_scale_fits` is true if chance looked for a
// scale that takes the retuning, and there's none.
data Choice { tune: Tune, scale: Scale, seed: Int? = none, no_scale_fits: Bool = false }

fn chosen(options: Options, retuning: Retuning) -> Choice {
  // Chance never picks a scale that gets the retuning refused, if some scale would take it.
  claim if succeeds and typed_row(options.words) is none and options.seed is none {
    every scale: Scale {
      if options.scale is none and scale.allows(retuning) { result.scale.allows(retuning) }
    }
  }

  claim if succeeds and result.no_scale_fits {
    every scale: Scale { not scale.allows(retuning) }
  }

  if typed_row(options.words) is some(typed) {
    return Choice { tune: tunes.parse(typed, options.order), scale: options.scale else :barley }
  }

  strains = options.strains else 1
  chance.Draw { seed, no_scale_fits } = if options.seed is some(given) {
    chance.Draw { seed: given }
  } else {
    // If the user names the scale, the seed's own isn't heard, so it needn't take the retuning.
    chance.draw(strains, if options.scale is none { retuning } else { Map() })
  }

  seeded = seeds.choose(seed, strains)
  tune = tunes.of(seeded.strains, options.order)
  Choice { tune, scale: options.scale else seeded.scale, seed, no_scale_fits }
}

// Works out the dance that the options ask for, or fails with the first reason to refuse them.
fn prepared(options: Options) -> Performance {
  retuning = typed_retuning(options)
  choice = chosen(options, retuning)
  var dance = dances.compose(choice.tune, choice.scale, options.sleep)
  if choice.no_scale_fits { fail chance.NoScaleFits {} }
  dance.retune(retuning)
  Performance { dance, tune: choice.tune, seed: choice.seed }
}

// Says what couldn't be saved or printed, and returns the exit code.
fn report_faults(faults: [LogLine]) -> u8 {
  for fault in faults { Log.line("reeds: {fault}") }
  if faults.is_empty() { 0 } else { 1 }
}

// Prints the help or what's wrong with the options, and returns the exit code.
fn report_usage(usage: cli.Error) -> u8 {
  code = cli.report(usage)
  streams.check_printed() catch e { return report_faults(["{e}"]) }
  code
}

fn main() -> u8 {
  options = cli.read<Options>("reeds", prints_help: false) catch e { return report_usage(e) }
  performance = prepared(options) catch refusal {
    reason: LogLine = match refusal {
      tunes.Problem(problem) => problem.text()
      dances.Unheard(unheard) => unheard.text()
      retunings.Problem(problem) => "--retune: {problem.message}"
      tuning.Clash(clash) => "--retune: {clash}"
      chance.NoScaleFits(misfit) => "--retune: {misfit}"
    }

    return cli.report(cli.invalid("reeds", reason))
  }

  faults = performance.give(sound_path(options), options.picture?.path()) catch e { ["{e}"] }
  report_faults(faults)
}
