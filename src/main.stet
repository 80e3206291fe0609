// vtframes TEST --refresh HZ --memory SIZE
//
// Compiles a visual test for one screen. This is the only module that touches files.
import cli
import error
import io
import scan
import settings
import ./compiler
import ./export
import ./frames { Length, Rate }
import ./listing
import ./parser
import ./pattern { Place }
import ./playlist { Screen }
import ./refusals { Message }
import ./timeline

const exit_refused: u8 = 1
const exit_bad_input: u8 = 2
const exit_output_lost: u8 = 3

// Compiles a visual test into whole frames and a plan for loading its pictures.
data Options {
  test_file: cli.File,
  refresh: Rate,       // the screen's refresh rate, such as 60 or 59.94
  memory: Memory,      // its picture memory, such as 64MB or 256MiB
  load_time: Length?,  // how long one picture takes to load, if that isn't one frame
  json: Bool,          // write the list as JSON, for a player to read
  out: cli.File?,      // save the list in this file, and don't print it
}

Options is cli.Cli {
  test_file as "TEST",
  refresh as "--refresh HZ",
  memory as "--memory SIZE",
  load_time as "--load-time MS",
  out as "-o --out FILE"
}

type Memory { bytes: Int }

Memory is Shown, FromText {
  misfit = "has to be a size, such as 64MB or 256MiB"
  fn text(self) -> Text { "{@bytes}" }
  fn read(text: Str) -> Memory? {
    Memory { bytes: try settings.SizeBase.decimal.parse_size(text) }
  }
}

fn Options.screen(self) -> Screen {
  Screen { refresh: @refresh, memory_bytes: @memory.bytes, load_time: @load_time }
}

fn report(exit_code: u8, file: cli.File, messages: [Message]) -> u8 {
  claim result == exit_code
  claim every message in messages {
    any io.print_error(line) returned _ { line == line_of(file, message) }
  }

  for message in messages { io.print_error(line_of(file, message)) }
  exit_code
}

// Writes a message as FILE:LINE:COLUMN: TEXT, which editors can follow.
fn line_of(file: cli.File, message: Message) -> Text {
  place = if message.place is some(at) { ":{at.line}:{at.column}" } else { "" }
  "{file.text()}{place}: {message.text}"
}

fn read_test(options: Options) -> Text {
  path = options.test_file.path()
  if options.out is some(out) and io.is_same_file(path, out.path()) {
    fail error.other("--out would overwrite the test")
  }

  io.read_text(path)
}

fn main() -> u8 {
  // Nothing is written for a test that doesn't compile.
  claim before io.save_or_print(_, _) { compiler.compile returned _ }
  claim never uses Stdout except [io.save_or_print, cli.read, cli.report]
  claim never uses files except [files.read, io.save_or_print]

  // Once a test has been read, 0 means that its list was written.
  claim if parser.parse called { (result == 0) == (io.save_or_print returned _) }
  claim after compiler.compile(_, _) returned _ { io.save_or_print called }

  // Every miss is told.
  claim after compiler.compile(_, screen) failed compiler.Mistimed(refusal) {
    any report(_, _, messages) returned _ {
      messages == refusals.of_timing(refusal, screen.refresh)
    }
  }

  claim if compiler.compile failed compiler.Mistimed(_) { result == 1 }
  claim if compiler.compile failed compiler.NotLoadable(_) { result == 1 }

  options = cli.read<Options>("vtframes") catch e { return cli.report(e) }
  file = options.test_file
  source = read_test(options) catch e { return io.report(exit_bad_input, "vtframes: {e}") }
  compiled = compiler.compile(parser.parse(source), options.screen()) catch failure {
    return match failure {
      scan.ParseError(e) => {
        place = Place { line: e.line, column: e.column }
        report(exit_bad_input, file, [Message { place, text: e.message }])
      }
      timeline.TooLong(_) => {
        report(exit_bad_input, file, [Message { place: none, text: "it lasts over 24 hours" }])
      }
      timeline.TooManyEvents(_) => {
        text = "it has over 10,000,000 events, counting every repeat"
        report(exit_bad_input, file, [Message { place: none, text }])
      }
      compiler.Mistimed(e) => {
        report(exit_refused, file, refusals.of_timing(e, options.refresh))
      }
      compiler.NotLoadable(e) => {
        report(exit_refused, file, [refusals.of_shortage(e, options.screen())])
      }
    }
  }

  output = if options.json { export.json_of(compiled) } else { listing.text_of(compiled) }
  io.save_or_print(options.out?.path(), add => add(output)) catch e {
    return io.report(exit_output_lost, "vtframes: the list wasn't written: {e}")
  }

  0
}
