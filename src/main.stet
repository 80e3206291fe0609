// vtframes TEST --refresh HZ
//
// Compiles a visual test for one screen. This is the only module that touches files.
import cli
import io
import scan
import ./frames { Rate }
import ./listing
import ./parser
import ./pattern { Place }
import ./refusals { Message }
import ./schedule { Schedule }
import ./timeline

const exit_refused: u8 = 1
const exit_bad_input: u8 = 2
const exit_output_lost: u8 = 3

// Compiles a visual test into whole frames and a plan for loading its pictures.
data Options {
  test_file: cli.File,
  refresh: Rate,  // the screen's refresh rate, such as 60 or 59.94
}

Options is cli.Cli { test_file as "TEST", refresh as "--refresh HZ" }

// Prints each message as FILE:LINE:COLUMN: TEXT, which editors can follow.
fn report(exit_code: u8, file: cli.File, messages: [Message]) -> u8 {
  for message in messages {
    place = if message.place is some(at) { ":{at.line}:{at.column}" } else { "" }
    io.print_error("{file.text()}{place}: {message.text}")
  }

  exit_code
}

fn compile(source: Str, options: Options) -> Text {
  events = timeline.events_of(parser.parse(source).steps)
  listing.text_of(Schedule.new(events, options.refresh))
}

fn main() -> u8 {
  options = cli.read<Options>("vtframes") catch e { return cli.report(e) }
  file = options.test_file
  source = io.read_text(file.path()) catch e { return io.report(exit_bad_input, "vtframes: {e}") }
  output = compile(source, options) catch failure {
    return match failure {
      scan.ParseError(e) => {
        place = Place { line: e.line, column: e.column }
        report(exit_bad_input, file, [Message { place, text: e.message }])
      }
      timeline.TooLong(_) => {
        report(exit_bad_input, file, [Message { place: none, text: "it lasts over 24 hours" }])
      }
      schedule.NotHonored(e) => {
        report(exit_refused, file, refusals.of_misses(e.misses, options.refresh))
      }
    }
  }

  io.with_stdout(add => add(output)) catch e {
    return io.report(exit_output_lost, "vtframes: the list wasn't written: {e}")
  }

  0
}
