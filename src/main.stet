// The command. Only this module reads and writes files.
part overwriting

import cli
import io
import system
import ./picture
import ./plan
import ./report
import ./road { Metres }
import ./study { Study }

// Draws a highway lane by lane as SVG, and shows which lanes really continue.
data Options {
  file: cli.FileOrDash,  // the plan, or - for standard input
  out: cli.FileOrDash?,  // save to this file, and print nothing
  report: Bool,          // write the findings as text, in place of the picture
  short: Metres = 600,   // highlight weaves up to this many metres long
  room: Metres?,         // give each lane change this many metres
}

Options is cli.Cli {
  file as "PLAN", out as "-o --out FILE", short as "--short METRES", room as "--room METRES"
}

type Failure = refused(Text) | cannot_start(Text) | write_failed(Text)

fn run(options: Options) {
  input = options.file.path()
  out = options.out?.path()
  bytes = io.reader_or_stdin(input).read_all() catch e { fail Failure.cannot_start("{e}") }
  if out is some(path) { check_output(path, input) }

  text = bytes.into_text() else fail Failure.refused("the plan isn't UTF-8 text")
  parsed = plan.parse(text) catch mistake {
    fail Failure.refused("line {mistake.line_number}: {mistake.message}")
  }

  found = Study(parsed, options.short, options.room)
  output = if options.report { report.write(found) } else { picture.draw(found) }
  io.save_or_print(out, add => add(output)) catch e {
    fail Failure.write_failed("can't write the output: {e}")
  }
}

fn report_error(exit_code: u8, message: Str) -> u8 {
  io.report(exit_code, "lanes: {system.unquoted_line(message)}")
}

fn main() -> u8 {
  options = cli.read<Options>("lanes") catch e { return cli.report(e) }
  run(options) catch failure {
    return match failure {
      :refused(message) => report_error(1, message)
      :cannot_start(message) => report_error(2, message)
      :write_failed(message) => report_error(3, message)
    }
  }

  0
}
