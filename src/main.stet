// The command. Only this module reads and writes files.
import cli
import io
import system
import ./picture
import ./plan
import ./report
import ./road { Metres }
import ./study { Study }

// Draws a highway lane by lane as SVG, and shows which lanes really continue.
data Options {
  file: cli.FileOrDash,  // the plan, or - for standard input
  out: cli.FileOrDash?,  // save to this file, and print nothing
  report: Bool,          // write the findings as text, in place of the picture
  short: Metres = 600,   // highlight weaves up to this many metres long
  room: Metres?,         // give each lane change this many metres
}

Options is cli.Cli {
  file as "PLAN", out as "-o --out FILE", short as "--short METRES", room as "--room METRES"
}

type Failure = refused(Text) | cannot_start(Text) | write_failed(Text)

// Says whether `input` names the plan's own file. A pipe or standard input hides where the plan
// came from, and so does a temporary file that has no name, as a shell makes for a here-string.
fn is_own_file(input: Path) -> Bool {
  if io.stat_no_follow(input)?.kind == :file { return true }
  if io.stat(input)?.kind != :file or io.is_same_file(input, "/dev/stdin") { return false }
  _ = io.real_path(input) catch io.Error { reason: :missing, .. } { return false }
  true
}

fn looks_like_output(path: Path) -> Bool {
  var file = io.reader(path) catch io.Error { reason: :denied, .. } { return false }
  _ = file.fill(report.lanes_heading.size)
  file.buffered().starts_with("<svg") or file.buffered().starts_with(report.lanes_heading)
}

fn holds_valid_plan(path: Path) -> Bool {
  text = io.read_text(path) catch io.Error { reason: :denied | :not_utf8, .. } { return false }
  _ = plan.parse(text) catch _ { return false }
  true
}

// Fails if writing to `output` could destroy the plan.
fn check_output(output: Path, input: Path?) {
  existing = io.stat(output) else return
  if existing.kind is not :file { return }
  if input is some(path) and is_own_file(path) {
    if io.is_same_file(path, output) { fail Failure.cannot_start("--out would overwrite the plan") }
    return
  }

  // Standard output is added to and not replaced, so it can go on to a log or a longer page.
  is_safe = if output.display() is "/dev/stdout" | "/dev/fd/1" {
    not holds_valid_plan(output)
  } else {
    existing.size == 0 or looks_like_output(output)
  }

  if not is_safe {
    fail Failure.cannot_start("won't overwrite {output}, which may be where the plan came from")
  }
}

fn read_plan(options: Options) -> List<u8> {
  bytes = io.reader_or_stdin(options.file.path()).read_all()
  if options.out?.path() is some(output) { check_output(output, options.file.path()) }
  bytes
}

fn run(options: Options) {
  bytes = read_plan(options) catch io.Error(e) { fail Failure.cannot_start("{e}") }
  text = bytes.into_text() else fail Failure.refused("the plan isn't UTF-8 text")
  parsed = plan.parse(text) catch mistake {
    fail Failure.refused("line {mistake.line_number}: {mistake.message}")
  }

  found = Study(parsed, options.short, options.room)
  output = if options.report { report.write(found) } else { picture.draw(found) }
  io.save_or_print(options.out?.path(), add => add(output)) catch e {
    fail Failure.write_failed("can't write the output: {e}")
  }
}

fn report_error(exit_code: u8, message: Str) -> u8 {
  io.report(exit_code, "lanes: {system.unquoted_line(message)}")
}

fn main() -> u8 {
  options = cli.read<Options>("lanes") catch e { return cli.report(e) }
  run(options) catch failure {
    return match failure {
      :refused(message) => report_error(1, message)
      :cannot_start(message) => report_error(2, message)
      :write_failed(message) => report_error(3, message)
    }
  }

  0
}
