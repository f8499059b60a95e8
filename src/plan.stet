// Reads a planner's description of a highway. README.md has the format.
import ./joining { Listed }
import ./journeys { Journey, Request }
import ./road { Joint, Line, Metres, RampKind, Road, Section }
import ./statement { Mistake, Statement }

// A plan that lists no journeys has the usual ones.
pub data Plan { title: Text?, road: Road, journeys: List<Journey>, has_usual_journeys: Bool }

type Keyword = title | section | feed | entrance | exit | journey

// What has been read so far. `listed` holds the connections since the latest section.
type Draft {
  title: Text? = none,
  sections: List<Section> = [],
  joints: List<Joint> = [],
  listed: List<Listed> = [],
  requests: List<Request> = [],
  ramp_names: Set<(RampKind, Text)> = Set(),
}

pub fn parse(text: Str) -> Plan {
  var draft = Draft {}
  for index, line in text.trim_prefix("\u{feff}").lines() {
    var statement = Statement(index + 1, line)
    if statement.is_done() { continue }
    draft.add(edit statement)
  }

  if draft.listed.first() is some(loose) {
    fail Mistake {
      line_number: loose.line_number,
      message: "a connection needs a section after it",
    }
  }

  if draft.sections.is_empty() {
    fail Mistake { line_number: 1, message: "the plan has no sections" }
  }

  road = Road { sections: draft.sections, joints: draft.joints }
  has_usual_journeys = draft.requests.is_empty()
  if has_usual_journeys { draft.requests = journeys.usual_requests(road) }
  resolved = draft.requests.map(request => journeys.resolve(road, request))
  Plan { title: draft.title, road, journeys: resolved, has_usual_journeys }
}

fn Draft.add(edit self, edit statement: Statement) {
  keyword = statement.word_as(Keyword.from_name)
    else fail statement.expected("one of {Keyword.all.map(each => each.name).join(", ")}")

  if keyword is :feed | :entrance | :exit and @sections.is_empty() {
    fail statement.mistake("a connection needs a section before it")
  }

  match keyword {
    :title => {
      if @title is not none { fail statement.mistake("the plan already has a title") }
      @title = statement.name()
    }
    :section => @add_section(edit statement)
    :feed => @listed.append(joining.read_feeds(edit statement))
    :entrance => @add_ramp(edit statement, :entrance)
    :exit => @add_ramp(edit statement, :exit)
    :journey => @requests.push(journeys.read_request(edit statement))
  }

  statement.finish()
}

fn Draft.add_section(edit self, edit statement: Statement) {
  section = read_section(edit statement)
  if @sections.last() is some(before) {
    joint = joining.join(before, @listed, section)
    if joint.feeds.is_empty() {
      fail statement.mistake("no lane of section \"{before.name}\" feeds this one")
    }

    @joints.push(joint)
    @listed.clear()
  }

  @sections.push(section)
}

fn Draft.add_ramp(edit self, edit statement: Statement, kind: RampKind) {
  listed = joining.read_ramp(edit statement, kind)
  if listed.kind is :ramp(ramp) and not @ramp_names.add((kind, ramp.name)) {
    fail statement.mistake("there's already an {kind} \"{ramp.name}\"")
  }

  @listed.push(listed)
}

// Reads `"NAME" LENGTH LANE [MARKING LANE]...`.
fn read_section(edit statement: Statement) -> Section {
  name = statement.name()
  length =
    statement.word_as(parse_length) else fail statement.expected("a length from 1m to 1000000000m")

  var lanes: List<Text> = [statement.lane()], lines = List<Line>()
  while not statement.is_done() {
    lines.push(statement.line())
    lane = statement.lane()
    if lanes.has(lane) { fail statement.mistake("there are two lanes called {lane}") }
    lanes.push(lane)
  }

  Section { name, length, lanes, lines }
}

fn parse_length(word: Str) -> Metres? {
  digits = try word.strip_suffix("m")
  Metres.of(try digits.parse_digits(10))
}
