// Tells files from the standard streams, whatever they're called, and prints to those streams.
import error
import io

pub type Stream = standard_output | standard_error

// Whether two outputs lead to one file, by whatever names. None is standard output.
pub fn is_same_place(first: Path?, second: Path?) -> Bool {
  if first is none and second is none { return true }

  // A stream may have been sent to a file that we can't look up, and so can't save over either.
  io.is_same_file(
    first else "/dev/stdout",
    second else "/dev/stdout",
  ) catch io.Error { reason: :denied, .. } {
    false
  }
}

// The first stream that none of these outputs leads to.
pub fn first_free(outputs: [Path?]) -> Stream? {
  if not outputs.any(output => is_same_place(output, none)) { return :standard_output }
  if not outputs.any(output => is_same_place(output, "/dev/stderr")) { return :standard_error }
  none
}

// A print never fails, so without this, lost output would end the run with 101, as a crash does.
// If a pipe's reader has left, the runtime ends the run quietly.
pub fn check_printed() {
  if Stdout.flush() is :failed(reason) and reason is not :closed {
    fail error.other("couldn't write to standard output: {reason}")
  }
}

pub fn print(text: Str, stream: Stream?) {
  match stream {
    some(:standard_output) => {
      Console.print(text)
      check_printed()
    }
    some(:standard_error) => io.print_error(text)
    none => {}
  }
}
