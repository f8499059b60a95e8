// The command. Only this module reads and writes files.
import cli
import io
import system
import ./picture
import ./plan
import ./report
import ./road { Metres }
import ./study { Study }

// Draws a highway lane by lane as SVG, and shows which lanes really continue.
data Options {
  file: cli.FileOrDash,  // the plan, or - for standard input
  out: cli.FileOrDash?,  // save to this file, and print nothing
  report: Bool,          // write the findings as text, in place of the picture
  short: Metres = 600,   // highlight weaves up to this many metres long
  room: Metres?,         // give each lane change this many metres
}

Options is cli.Cli {
  file as "PLAN", out as "-o --out FILE", short as "--short METRES", room as "--room METRES"
}

type Failure = refused(Text) | cannot_start(Text) | write_failed(Text)

// Returns the plan's bytes, and where they came from if the system can say.
fn read_input(input: Path?) -> (List<u8>, io.Stat?) {
  if input is some(path) { return (io.reader(path).read_all(), io.stat(path)) }
  redirected = io.open_stdin() else return (io.stdin().read_all(), none)
  (redirected.read_all(), redirected.stat())
}

fn would_overwrite_plan(output: Path, source: io.Stat?) -> Bool {
  old_output = io.stat(output) else return false
  if old_output.kind is not :file { return false }
  if source is some(file) and file.kind is :file { return file.is_same_file(old_output) }

  // A pipe hides its source, which could be any plan that the user can read.
  text = io.read_text(output) catch io.Error { reason: :denied | :not_utf8, .. } { return false }
  _ = plan.parse(text) catch _ { return false }
  true
}

fn read_plan(options: Options) -> List<u8> {
  (bytes, source) = read_input(options.file.path())
  if options.out?.path() is some(output) and would_overwrite_plan(output, source) {
    fail Failure.cannot_start("--out would overwrite the plan")
  }

  bytes
}

fn run(options: Options) {
  bytes = read_plan(options) catch io.Error(e) { fail Failure.cannot_start("{e}") }
  text = bytes.into_text() else fail Failure.refused("the plan isn't UTF-8 text")
  parsed = plan.parse(text) catch mistake {
    fail Failure.refused("line {mistake.line_number}: {mistake.message}")
  }

  found = Study(parsed, options.short, options.room)
  output = if options.report { report.write(found) } else { picture.draw(found) }
  io.save_or_print(options.out?.path(), add => add(output)) catch e {
    fail Failure.write_failed("can't write the output: {e}")
  }
}

fn report_error(exit_code: u8, message: Str) -> u8 {
  io.report(exit_code, "lanes: {system.unquoted_line(message)}")
}

fn main() -> u8 {
  options = cli.read<Options>("lanes") catch e { return cli.report(e) }
  run(options) catch failure {
    return match failure {
      :refused(message) => report_error(1, message)
      :cannot_start(message) => report_error(2, message)
      :write_failed(message) => report_error(3, message)
    }
  }

  0
}
