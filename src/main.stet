// The command: it reads the options, and saves or prints what the other modules make.
import cli
import io
import ./rows
import ./story
import ./tuning { Scale }

// Plays a harvest dance on reed pipes that a sleeping giant blows.
data Options {
  row: List<Text>,         // pipes 1 to 8, with - to hold and . to rest, as in 1346-54.
  scale: Scale = :barley,  // how the pipes are tuned
}

Options is cli.Cli { row as "ROW", scale as "--scale" }

fn main() -> u8 {
  options = cli.read<Options>("reeds") catch e { return cli.report(e) }
  row = rows.parse(options.row.join(" ")) catch problem {
    return cli.report(cli.invalid("reeds", problem.message))
  }

  io.write_stdout(story.call_and_answer(row, options.scale))
  0
}
