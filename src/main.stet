// The command line: its arguments, files and exit codes.
import cli
import io
import json
import system
import ./chunk { Time }
import ./encoder
import ./entries { BadPlan }
import ./exact_json { Repeat }
import ./explain
import ./failures
import ./json_refusals { given_twice }
import ./plan { ScheduledPlan }
import ./report
import ./schedule { BadQuery }
import ./stream { Point, Reading }
import ./timeline

// Sends a nested response in installments, and puts it back together.
data Options { command: Command }

type Command =
  | encode(result: cli.FileOrDash, plan: cli.File)  // write a result as a stream of chunks
  | assemble(AssembleOptions)  // show the result that a stream has built up
  | report(ReportOptions)  // show when each section became usable, and why
  | explain(result: cli.FileOrDash, plan: cli.File)  // trace each wait back to its queries

data AssembleOptions {
  stream: cli.FileOrDash?,  // standard input by default
  at: Time?,                // stop at this many milliseconds
  chunks: Size?,            // stop after this many chunks
  pretty: Bool,             // indent the JSON
}

data ReportOptions {
  stream: cli.FileOrDash?,  // standard input by default
  at: Time?,                // stop at this many milliseconds
  chunks: Size?,            // stop after this many chunks
}

Options is cli.Cli { command as "COMMAND" }
AssembleOptions is cli.Cli { stream as "STREAM", at as "--at MS" }
ReportOptions is cli.Cli { stream as "STREAM", at as "--at MS" }

table Exit        | code: u8 {
  refused         | 1
  io_failed       | 2
  cut_short       | 3
  response_failed | 4
}

data Stop { exit: Exit, message: Text }

fn refused(message: Str) -> Stop { Stop { exit: :refused, message } }

fn main() -> u8 {
  options = cli.read<Options>("deferred") catch e { return cli.report(e) }
  run(options.command) catch e {
    return match e {
      Stop(stop) => io.report(stop.exit.code, "deferred: {system.unquoted_line(stop.message)}")
      io.Error(reason) => io.report(Exit.io_failed.code, "deferred: {reason}")
    }
  }

  0
}

fn run(command: Command) {
  match command {
    :encode(result_file, plan_file) => encode(result_file, plan_file)
    :assemble(options) => assemble(options)
    :report(options) => print_report(options)
    :explain(result_file, plan_file) => print_explanation(result_file, plan_file)
  }
}

fn encode(result_file: cli.FileOrDash, plan_file: cli.File) {
  (lines, _) = encode_files(result_file, plan_file)
  io.with_stdout(add => {
    for line in lines { add(line) }
  })
}

// Returns the stream's lines, and the plan that they follow.
fn encode_files(result_file: cli.FileOrDash, plan_file: cli.File) -> (List<Text>, ScheduledPlan) {
  result_json = io.reader_or_stdin(result_file.path()).read_all()
  plan_json = io.reader(plan_file.path()).read_all()
  original = exact_json.parse(result_json, plan.max_result_depth) catch e {
    fail match e {
      json.Error(problem) => refused("the result: {problem.public_message()}")
      Repeat(repeat) => refused("the result: {given_twice(repeat.pointer)}")
    }
  }

  scheduled = plan.read(plan_json, original.root()) catch e {
    fail match e {
      BadPlan(bad) => refused("the plan: {json.quote(bad.pointer)} {bad.reason}")
      BadQuery(bad) => refused("the plan: query {json.quote(bad.name)} {bad.reason}")
      json.Error(problem) => refused("the plan: {problem.public_message()}")
      Repeat(repeat) => refused("the plan: {given_twice(repeat.field)}")
    }
  }

  lines = encoder.encode(original.root(), scheduled.plan).map(next => next.line()) catch e {
    fail refused("the chunk for #{e.id} would be 1 GiB or more, which couldn't be read back")
  }

  (lines, scheduled)
}

fn assemble(options: AssembleOptions) {
  reading = read_stream(options.stream, Point { at: options.at, chunks: options.chunks })
  shown = failures.apply(reading.response).json()
  text = if options.pretty { json.pretty(shown) } else { shown }
  io.with_stdout(add => add("{text}\n"))
  check_outcome(reading)
}

fn print_report(options: ReportOptions) {
  reading = read_stream(options.stream, Point { at: options.at, chunks: options.chunks })
  text = report.format(timeline.sections(reading.response), reading.now)
  io.with_stdout(add => add(text))
  check_outcome(reading)
}

// Reads back the very stream that `encode` would print, so that it can't disagree with the report.
fn print_explanation(result_file: cli.FileOrDash, plan_file: cli.File) {
  (lines, scheduled) = encode_files(result_file, plan_file)
  reading = stream.read(lines.join(""), Point {}) catch _ {
    panic("encode's stream can be read back")
  }

  io.with_stdout(add => explain.write(reading.response, scheduled, add))
  check_outcome(reading)
}

fn read_stream(file: cli.FileOrDash?, point: Point) -> Reading {
  input = io.reader_or_stdin(file?.path()).read_all()
  stream.read(input, point) catch e { fail refused("line {e.line_number}: {e.message}") }
}

// Makes sure that a script can't mistake what was printed for a good response.
fn check_outcome(reading: Reading) {
  if failures.first_escaping(reading.response) is some(failure) {
    message = "the response is lost, since {report.describe_failure(failure)}"
    fail Stop { exit: :response_failed, message }
  }

  if reading.unsettled_at_end > 0 {
    count = reading.unsettled_at_end.with_noun("placeholder", "placeholders")
    fail Stop { exit: :cut_short, message: "the stream ends with {count} unsettled" }
  }
}
