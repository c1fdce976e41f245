// The command line: its arguments, files and exit codes.
import cli
import io
import json
import system
import ./chunk { Time }
import ./failures
import ./stream { Point, Reading }

// Sends a nested response in installments, and puts it back together.
data Options { command: Command }

type Command =
  | assemble(AssembleOptions)  // show the result that a stream has built up

data AssembleOptions {
  stream: cli.FileOrDash?,  // standard input by default
  at: Time?,                // stop at this many milliseconds
  chunks: Size?,            // stop after this many chunks
  pretty: Bool,             // indent the JSON
}

Options is cli.Cli { command as "COMMAND" }
AssembleOptions is cli.Cli { stream as "STREAM", at as "--at MS" }

table Exit        | code: u8 {
  refused         | 1
  io_failed       | 2
  cut_short       | 3
  response_failed | 4
}

data Stop { exit: Exit, message: Text }

fn main() -> u8 {
  options = cli.read<Options>("deferred") catch e { return cli.report(e) }
  run(options.command) catch e {
    return match e {
      Stop(stop) => io.report(stop.exit.code, "deferred: {system.unquoted_line(stop.message)}")
      io.Error(reason) => io.report(Exit.io_failed.code, "deferred: {reason}")
    }
  }

  0
}

fn run(command: Command) {
  match command {
    :assemble(options) => assemble(options)
  }
}

fn assemble(options: AssembleOptions) {
  reading = read_stream(options.stream, Point { at: options.at, chunks: options.chunks })
  shown = failures.apply(reading.response).json()
  Console.print(if options.pretty { json.pretty(shown) } else { shown })
  check_outcome(reading)
}

fn read_stream(file: cli.FileOrDash?, point: Point) -> Reading {
  input = io.reader_or_stdin(file?.path()).read_all()
  stream.read(input, point) catch e {
    fail Stop { exit: :refused, message: "line {e.line_number}: {e.message}" }
  }
}

// Makes sure that a script can't mistake what was printed for a good response.
fn check_outcome(reading: Reading) {
  if failures.first_escaping(reading.response) is some(failure) {
    fail Stop { exit: :response_failed, message: "the whole response failed: {failure.message}" }
  }

  if reading.unsettled_at_end > 0 {
    count = reading.unsettled_at_end.with_noun("placeholder", "placeholders")
    fail Stop { exit: :cut_short, message: "the stream ends with {count} unsettled" }
  }
}
