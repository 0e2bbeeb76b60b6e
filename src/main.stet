// The command: it reads the options, and saves or prints what the other modules make.
import cli
import error
import io
import ./dances
import ./giant { Sleep }
import ./picture
import ./recording
import ./reed
import ./rows
import ./seeds { Choice }
import ./story
import ./tuning { Scale }
import ./wav

// A bare -- ends the options, but in a row it's also two holds.
type Word =
  | signs(Text)  // pipes 1 to 8, with - to hold and . to rest, in quotes if spaced: "1346 -54."
  | dashes

Word is cli.Cli { signs as "ROW", dashes as "--" }

// Plays a harvest dance on reed pipes that a sleeping giant blows, and saves it as a WAV.
data Options {
  words: List<Word>,
  seed: Int?,             // let this number choose the row (with neither, chance chooses)
  scale: Scale?,          // how the pipes are tuned, in place of barley or the seed's choice
  sleep: Sleep = :sound,  // how well the giant sleeps
  out: cli.FileOrDash?,   // where the sound goes, in place of dance.wav
  picture: cli.File?,     // also draw the dance, as an SVG
} where typed_row(words) is none or seed is none, "give a row or a seed, but not both"

Options is cli.Cli {
  seed as "--seed", scale as "--scale", sleep as "--sleep", out as "-o --out"
}

// No row starts with a hold, so a -- before the row isn't part of it.
fn typed_row(words: [Word]) -> Text? {
  first = try words.find_where(word => word is :signs(_))
  words[first..].map(word => if word is :signs(signs) { signs } else { "--" }).join(" ")
}

// The row and the scale, and the seed that chose them if the user typed no row.
fn chosen(options: Options) -> (Choice, Int?) {
  if typed_row(options.words) is some(typed) {
    return (Choice { row: rows.parse(typed), scale: options.scale else :barley }, none)
  }

  seed = options.seed else Random.below(100_000)
  choice = seeds.choose(seed)
  (Choice { ..choice, scale: options.scale else choice.scale }, seed)
}

fn perform(choice: Choice, seed: Int?, options: Options) {
  dance = dances.compose(choice.row, choice.scale, options.sleep)
  sound = wav.encode(recording.record(dance), reed.frames_per_second)
  sound_path: Path? = if options.out is some(out) { out.path() } else { "dance.wav" }
  io.save_or_print(sound_path, add => add(sound))

  if options.picture is some(file) {
    if sound_path is some(saved) and io.is_same_file(saved, file.path()) {
      fail error.other("the picture would overwrite the sound, so it wasn't saved")
    }

    drawing = picture.draw(dance, story.title(choice.row, seed, choice.scale))
    io.save_or_print(file.path(), add => add(drawing))
  }

  // The story mustn't end up in the sound.
  told = story.tell(choice.row, seed, dance)
  if sound_path is none { io.print_error(told) } else { Console.print(told) }
}

fn main() -> u8 {
  options = cli.read<Options>("reeds") catch e { return cli.report(e) }
  (choice, seed) = chosen(options) catch problem {
    return cli.report(cli.invalid("reeds", problem.message))
  }

  perform(choice, seed, options) catch e { return io.report(1, "reeds: {e}") }
  0
}
