// Splits one line of a plan into tokens, and reads them in order.
import scan
import unicode
import ./road { Line }

// What's wrong with a plan, and the line where that shows.
pub data Mistake { line_number: Int, message: Text }

type Token = word(Text) | quoted(Text) | line(Line)

pub type Statement { pub readonly line_number: Int, tokens: List<Token>, at: Size = 0 }

const word_endings = ascii_set(" \t\"#:|")

pub fn Statement.new(line_number: Int, text: Str) -> Statement {
  // An editor may start a new line at any of these, and a comment would swallow that line.
  if unicode.trim(text).chars
      .any(c => c is '\u{a}'..='\u{d}' | '\u{85}' | '\u{2028}' | '\u{2029}') {
    fail Mistake { line_number, message: "a line can only end with LF or CR LF" }
  }

  var scanner = scan.new(text, scan.Comments { line: "#" }), tokens = List<Token>()
  while scanner.skip_to_token() is not none {
    tokens.push(next_token(edit scanner, line_number))

    // As a comment, it would cut a name such as L#1 short, and hide the rest of the line.
    if scanner.rest.starts_with("#") {
      fail Mistake {
        line_number,
        message: "a `#` needs a space before it to start a comment, and can't be in a lane's name",
      }
    }
  }

  Statement { line_number, tokens }
}

fn next_token(edit scanner: scan.Scanner, line_number: Int) -> Token {
  if scanner.eat("||") { return :line(:divider) }
  if scanner.eat("|") { return :line(:solid) }
  if scanner.eat(":") { return :line(:dashed) }
  if not scanner.eat("\"") {
    word = printable(scanner.eat_until_one_of(word_endings), line_number)

    // A no-break space doesn't end a word, so it could name a lane that shows no name.
    if shows_nothing(word) {
      fail Mistake { line_number, message: "a name can't be blank" }
    }

    return :word(word)
  }

  name = scanner.eat_until('"')
  if not scanner.eat("\"") {
    fail Mistake { line_number, message: "a closing quote is missing" }
  }

  :quoted(printable(name, line_number))
}

fn shows_nothing(name: Str) -> Bool {
  name.chars.all(c => c.is_space() or unicode.is_default_ignorable(c))
}

// Names end up on a terminal and in XML, which has no way to write U+FFFE or U+FFFF.
fn printable(text: Str, line_number: Int) -> Text {
  for c in text.chars {
    if c.is_unsafe_to_print() or c is '\u{fffe}' | '\u{ffff}' {
      fail Mistake { line_number, message: "the character U+{Int(c).hex(4)} can't be shown" }
    }
  }

  text
}

pub fn Statement.mistake(self, message: Str) -> Mistake {
  Mistake { line_number: @line_number, message }
}

// Says that `wanted` should have come next.
pub fn Statement.expected(self, wanted: Str) -> Mistake {
  @mistake(match @tokens.get(@at) {
    none => "expected {wanted} before the end of the line"
    some(:word(word)) => "expected {wanted}, but found {word}"
    some(:quoted(name)) => "expected {wanted}, but found \"{name}\""
    some(:line(_)) => "expected {wanted}, but found a lane marking"
  })
}

pub fn Statement.is_done(self) -> Bool { @at >= @tokens.size }

pub fn Statement.finish(self) {
  if not @is_done() { fail @expected("the end of the line") }
}

// Takes the next token if it's a word that `parse` accepts.
pub fn Statement.word_as<T: Owned>(edit self, parse: fn(Str) -> T?) -> T? {
  some(:word(word)) = @tokens.get(@at) else return none
  value = try parse(word)
  @at += 1
  value
}

// Takes the next token if it's this keyword.
pub fn Statement.eat(edit self, keyword: Str) -> Bool {
  is_next = @tokens.get(@at) is some(:word(word)) and word == keyword
  if is_next { @at += 1 }
  is_next
}

pub fn Statement.keyword(edit self, keyword: Str) {
  if not @eat(keyword) { fail @expected("`{keyword}`") }
}

pub fn Statement.is_at_name(self) -> Bool { @tokens.get(@at) is some(:quoted(_)) }

pub fn Statement.name(edit self) -> Text {
  some(:quoted(name)) = @tokens.get(@at) else fail @expected("a name in quotes")
  if shows_nothing(name) { fail @mistake("a name can't be blank") }
  @at += 1
  name
}

pub fn Statement.line(edit self) -> Line {
  some(:line(line)) = @tokens.get(@at) else fail @expected("`:`, `|` or `||` between lanes")
  @at += 1
  line
}

// A list of lanes ends at one of these words, so no lane can have one as its name.
fn lane_name(word: Str) -> Text? {
  if word is "to" | "bridge" { none } else { word }
}

pub fn Statement.lane(edit self) -> Text { @word_as(lane_name) else fail @expected("a lane") }

// Reads one or more lanes.
pub fn Statement.lanes(edit self) -> List<Text> {
  var lanes: List<Text> = [@lane()]
  while @word_as(lane_name) is some(lane) { lanes.push(lane) }
  lanes
}
