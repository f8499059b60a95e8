// Decides which files `-o` may write to, so that it never destroys the plan.
part of main

// What the output would be written to.
type Target =
  | nothing_stored   // a new file, or something like a pipe or a device
  | standard_output  // a file that it's added to, such as a log or a longer page
  | empty_file
  | filled_file

type Verdict = may_write | is_the_plan | may_be_the_plan

// This is the whole rule, and the first line that fits decides. `input` is none for standard input.
fn judge_output(output: Path, input: Path?) -> Verdict {
  match target_at(output) {
    :nothing_stored => :may_write

    // If the plan's own file is named, any other may be replaced.
    _ if input is some(path) and is_own_file(path) => if io.is_same_file(path, output) {
      :is_the_plan
    } else {
      :may_write
    }

    // Otherwise the plan may have come from any file, even from a draft that a pipe filled in.
    :empty_file => :may_write
    :filled_file if looks_like_output(output) => :may_write
    :standard_output if not holds_valid_plan(output) => :may_write
    :filled_file | :standard_output => :may_be_the_plan
  }
}

// Fails if writing to `output` could destroy the plan.
fn check_output(output: Path, input: Path?) {
  verdict = judge_output(output, input) catch e { fail Failure.cannot_start("{e}") }
  match verdict {
    :may_write => {}
    :is_the_plan => fail Failure.cannot_start("--out would overwrite the plan")
    :may_be_the_plan =>
      fail Failure.cannot_start("won't overwrite {output}, which may be where the plan came from")
  }
}

fn target_at(output: Path) -> Target {
  existing = io.stat(output) else return :nothing_stored
  if existing.kind is not :file { return :nothing_stored }
  if output.display() is "/dev/stdout" | "/dev/fd/1" { return :standard_output }
  if existing.size == 0 { :empty_file } else { :filled_file }
}

// Says whether `input` names the plan's own file. A pipe or standard input hides where the plan
// came from, and so does a temporary file that has no name, as a shell makes for a here-string.
fn is_own_file(input: Path) -> Bool {
  if io.stat_no_follow(input)?.kind == :file { return true }
  if io.stat(input)?.kind != :file or io.is_same_file(input, "/dev/stdin") { return false }
  _ = io.real_path(input) catch io.Error { reason: :missing, .. } { return false }
  true
}

fn looks_like_output(path: Path) -> Bool {
  var file = io.reader(path) catch io.Error { reason: :denied, .. } { return false }
  _ = file.fill(report.lanes_heading.size)
  file.buffered().starts_with("<svg") or file.buffered().starts_with(report.lanes_heading)
}

fn holds_valid_plan(path: Path) -> Bool {
  text = io.read_text(path) catch io.Error { reason: :denied | :not_utf8, .. } { return false }
  _ = plan.parse(text) catch _ { return false }
  true
}
