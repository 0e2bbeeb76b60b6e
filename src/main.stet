// The command: it reads the options, and saves or prints what the other modules make.
import cli
import io
import ./dances
import ./giant { Sleep }
import ./recording
import ./reed
import ./rows { Row }
import ./story
import ./tuning { Scale }
import ./wav

// Plays a harvest dance on reed pipes that a sleeping giant blows, and saves it as a WAV.
data Options {
  row: List<Text>,         // pipes 1 to 8, with - to hold and . to rest, as in 1346-54.
  scale: Scale = :barley,  // how the pipes are tuned
  sleep: Sleep = :sound,   // how well the giant sleeps
  out: cli.FileOrDash?,    // where the sound goes, or - to print it (dance.wav by default)
}

Options is cli.Cli {
  row as "ROW", scale as "--scale", sleep as "--sleep", out as "-o --out"
}

fn perform(row: Row, options: Options) {
  dance = dances.compose(row, options.scale, options.sleep)
  sound = wav.encode(recording.record(dance), reed.frames_per_second)
  sound_path: Path? = if options.out is some(out) { out.path() } else { "dance.wav" }
  io.save_or_print(sound_path, add => add(sound))

  // The story mustn't end up in the sound.
  told = story.tell(row, dance)
  if sound_path is none { io.print_error(told) } else { Console.print(told) }
}

fn main() -> u8 {
  options = cli.read<Options>("reeds") catch e { return cli.report(e) }
  row = rows.parse(options.row.join(" ")) catch problem {
    return cli.report(cli.invalid("reeds", problem.message))
  }

  perform(row, options) catch e { return io.report(1, "reeds: {e}") }
  0
}
