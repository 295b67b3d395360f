// worksheet blank FILE
// worksheet fill FILE NAME=VALUE...
//
// Exits with 1 for a mistake in the formula or the figures, with 2 for a wrong command line or a
// file that can't be read, and with 3 if output was lost.
import cli
import io
import scan
import system
import unicode
import ./figures { read_figures }
import ./lower { TooBig, lower }
import ./page
import ./sheet { Sheet }
import ./syntax { Mistake }
import ./translate { translate }

// Turns a tax formula into a worksheet for pencil and calculator.
type Command =
  | blank(file: cli.File)  // print the blank sheet
  // print a completed copy, for figures such as pay=9,500
  | fill(file: cli.File, figures: List<Text>)

Command is cli.Cli

data Failure { exit_code: u8, message: Text }

// Editors differ on the byte-order mark, on whether ñ is one character or two, and on how a line
// ends. The parser only ends a comment at a line feed.
fn standardize(contents: Str) -> Text {
  var text = unicode.nfc(contents.trim_prefix("\u{feff}"))
  for ending in ["\r\n", "\r", "\u{2028}", "\u{2029}"] { text = text.replace(ending, "\n") }
  text
}

fn compile(file: cli.File) -> Sheet {
  contents = io.read_text(file.path()) catch e { fail Failure { exit_code: 2, message: "{e}" } }
  text = standardize(contents)
  lower(translate(syntax.parse(text))) catch e {
    message = match e {
      Mistake(mistake) => {
        place = scan.position(text, mistake.at)
        "{file.text()}:{place.line}:{place.column}: {mistake.message}"
      }
      TooBig(limit) => "{file.text()}: {limit.message}"
    }

    fail Failure { exit_code: 1, message }
  }
}

fn complete(sheet: Sheet, typed: [Text]) -> Text {
  figures = read_figures(sheet.formula.inputs, typed) catch e {
    fail Failure { exit_code: 1, message: e.message }
  }

  written = sheet.fill(figures) catch stopped {
    problem = match stopped.reason {
      :zero_divisor => "divides by zero"
      :too_large => "comes to more than 15 digits"
    }

    fail Failure { exit_code: 1, message: "with these figures, line {stopped.line + 1} {problem}" }
  }

  page.completed(sheet, written)
}

fn run(command: Command) {
  output = match command {
    :blank(file) => page.blank(compile(file))
    :fill(file, figures) => complete(compile(file), figures)
  }

  io.with_stdout(add => add(output)) catch e {
    fail Failure { exit_code: 3, message: "the output is incomplete: {e}" }
  }
}

fn main() -> u8 {
  command = cli.read<Command>("worksheet") catch e { return cli.report(e) }
  run(command) catch failure {
    return io.report(failure.exit_code, "worksheet: {system.unquoted_line(failure.message)}")
  }

  0
}
