// Reads the SVG back into shapes, so that tests can judge the picture as a planner sees it.
//
// It knows nothing of the layout, and panics at a shape that it doesn't understand.
import scan
import ./picture
import ./plan
import ./road { Metres }
import ./sketches { Sketch, Wire }
import ./study { Study }

// `group` is the class of the <g> around it. `layer` counts the levels begun before it, less one.
// `order` is its place in the file, and a later element hides an earlier one. `after` is the text
// that follows its closing tag.
pub data Element {
  tag: Text,
  attributes: Map<Text, Text>,
  text: Text,
  after: Text = "",
  group: Text,
  layer: Int,
  order: Int,
}

pub data Rect { left: Int, right: Int, top: Int, bottom: Int }

// An S-curve, which runs from height `start` at its left end to height `end` at its right.
pub data Sweep { left: Int, right: Int, start: Int, end: Int }

// A piece of pavement.
pub data Band { top: Sweep, bottom: Sweep, class: Text, layer: Int, order: Int }

pub data Course { top: Sweep, bottom: Sweep, layer: Int }

// A line that's painted on the pavement.
pub data Stroke { sweep: Sweep, class: Text, layer: Int, order: Int }

// There's a column for each section.
pub data Drawing {
  style: Text,
  elements: List<Element>,
  columns: List<Rect>,
  bands: List<Band>,
  lines: List<Stroke>,
}

pub fn of(sketch: Sketch, short: Metres = 600, room: Metres? = none) -> Drawing {
  of_plan(sketch.text(), short, room)
}

pub fn of_plan(text: Str, short: Metres = 600, room: Metres? = none) -> Drawing {
  read_svg(picture.draw(Study(plan.parse(text), short, room)))
}

fn read_svg(svg: Str) -> Drawing {
  sheets = svg.replace("</style>\n<style>", "")
  [before, rest] = sheets.split_text("<style>").list() else panic("expected one style sheet")
  [style, after] = rest.split_text("</style>").list() else panic("expected one style sheet")
  elements = read_elements("{before}{after}")
  var bands = List<Band>(), lines = List<Stroke>()
  for each in elements.filter(element => element.group == "level") {
    class = each.get("class")
    if each.get("d").ends_with("Z") {
      bands.push(read_band(each))
    } else if class is "solid" | "dashed" {
      [sweep] = each.sweeps() else panic("a line is one curve")
      lines.push(Stroke { sweep, class, layer: each.layer, order: each.order })
    }
  }

  columns = elements.filter(each => each.is_a("rect", "column")).map(each => each.rect())
  Drawing { style, elements, columns, bands, lines }
}

const tag_endings = ascii_set(" />")

fn read_elements(svg: Str) -> List<Element> {
  var elements = List<Element>(), open = List<Element>(), layer = -1
  for order, piece in svg.split('<').list()[1..] {
    (inside, some(text)) = piece.cut('>') else panic("a tag isn't closed")
    if inside.strip_prefix("/") is some(closed) {
      if open.pop()?.tag != closed { panic("</{closed}> closes nothing") }
      if edit elements.last_where(each => each.tag == closed) is some(last) { last.after = text }
      continue
    }

    var scanner = scan.new(inside), attributes = Map<Text, Text>()
    tag = scanner.eat_until_one_of(tag_endings)
    while scanner.eat(" ") {
      name = scanner.eat_until('=')
      quote = if scanner.eat("='") {
        "'"
      } else if scanner.eat("=\"") {
        "\""
      } else {
        panic("no value")
      }

      attributes[name] = scanner.eat_until_text(quote)
      _ = scanner.eat(quote)
    }

    if tag == "g" and attributes.get("class") == "level" { layer += 1 }
    group = open.last_where(each => each.tag == "g").map(each => each.get("class")) else ""
    element = Element { tag, attributes, text, group, layer, order }
    elements.push(element)
    if not scanner.eat("/") { open.push(element) }
  }

  if not open.is_empty() { panic("an element isn't closed") }
  elements
}

pub fn Element.get(self, name: Str) -> Text { @attributes.get(name) else "" }

pub fn Element.number(self, name: Str) -> Int { to_number(@get(name)) }

pub fn to_number(word: Str) -> Int { word.to_int() else panic("{word} isn't a number") }

pub fn Element.is_a(self, tag: Str, class: Str) -> Bool { @tag == tag and @get("class") == class }

pub fn Element.rect(self) -> Rect {
  (left, top) = (@number("x"), @number("y"))
  Rect { left, right: left + @number("width"), top, bottom: top + @number("height") }
}

pub fn Element.is_in(self, rect: Rect) -> Bool {
  rect.left < @number("x") < rect.right and rect.top < @number("y") < rect.bottom
}

pub fn Element.sweeps(self) -> List<Sweep> {
  data = @get("d")
  var sweeps = List<Sweep>()
  for words in data.words().list().chunks(10) {
    ["M", x, y, "C", ..] = words else panic("can't read {data}")
    sweeps.push(read_sweep(x, y, words[4..]))
  }

  sweeps
}

// A curve has to be level at both ends and turn halfway. Then two of them with one span cross only
// if they swap order, so the tests need only compare their ends.
fn read_sweep(x: Str, y: Str, words: [Str]) -> Sweep {
  [x1, y1, x2, y2, right, end] = words.map(word => to_number(word)) else panic("a curve is cut off")
  sweep = Sweep { left: to_number(x), right, start: to_number(y), end }
  middle = (sweep.left + right) / 2
  if (x1, y1, x2, y2) != (middle, sweep.start, middle, end) { panic("not an S-curve: {sweep}") }
  sweep
}

// An outline runs along the top, down the right end, and back along the bottom.
fn read_band(element: Element) -> Band {
  data = element.get("d")
  words = data.words().list()
  if words.size != 20 or [words[0], words[3], words[10], words[12]] != ["M", "C", "V", "C"] {
    panic("can't read {data}")
  }

  top = read_sweep(words[1], words[2], words[4..10])
  back = read_sweep(words[8], words[11], words[13..19])
  if back.right != top.left or top.left >= top.right { panic("a band is askew: {data}") }
  bottom = Sweep { ..top, start: back.end, end: back.start }
  Band { top, bottom, class: element.get("class"), layer: element.layer, order: element.order }
}

pub fn Sweep.spans(self, rect: Rect) -> Bool { @left == rect.left and @right == rect.right }

// Says whether the curve comes within `distance` pixels of a point, by walking along it.
pub fn Sweep.passes(self, x: Int, y: Int, distance: F64) -> Bool {
  (across, down) = (F64(@right - @left), F64(@end - @start))
  (to_x, to_y) = (F64(x - @left), F64(y - @start))
  if to_x < -distance or to_x > across + distance { return false }
  if @start == @end { return to_y.abs() <= distance }

  turn = F64((@left + @right) / 2 - @left)
  for step in 0..=400 {
    t = F64(step) / 400.0
    off_x = 3.0 * t * (1.0 - t) * turn + t * t * t * across - to_x
    off_y = t * t * (3.0 - 2.0 * t) * down - to_y
    if off_x * off_x + off_y * off_y <= distance * distance { return true }
  }

  false
}

pub fn Band.rect(self) -> Rect {
  if @top.start != @top.end or @bottom.start != @bottom.end { panic("a band isn't level") }
  Rect { left: @top.left, right: @top.right, top: @top.start, bottom: @bottom.start }
}

pub fn Drawing.all(self, tag: Str, class: Str) -> List<Element> {
  @elements.filter(each => each.is_a(tag, class))
}

// Returns the lanes of section `at`, from the top of the page, which is the driver's left.
pub fn Drawing.lanes(self, at: Int) -> List<Band> {
  @bands.filter(band => band.top.spans(@columns[at])).sorted_by(band => band.top.start)
}

pub fn Drawing.label(self, lane: Band) -> Element {
  [label] =
    @all("text", "lane").filter(each => each.is_in(lane.rect())) else panic("a lane has one label")
  label
}

// Returns the space between section `at` and the next.
pub fn Drawing.joint(self, at: Int) -> Rect {
  Rect { ..@columns[at], left: @columns[at].right, right: @columns[at + 1].left }
}

// Returns the lanes and ramps that lead into joint `at`, from the top.
pub fn Drawing.leading_in(self, at: Int) -> List<Rect> {
  bands = @bands.filter(band => band.top.right == @joint(at).left)
  bands.map(band => band.rect()).sorted_by(rect => rect.top)
}

// Returns the lanes and ramps that lead out of joint `at`, from the top.
pub fn Drawing.leading_out(self, at: Int) -> List<Rect> {
  bands = @bands.filter(band => band.top.left == @joint(at).right)
  bands.map(band => band.rect()).sorted_by(rect => rect.top)
}

// Returns where a wire of joint `at` should be drawn, given where its two lanes are.
pub fn Drawing.course(self, sketch: Sketch, at: Int, wire: Wire) -> Course {
  from = @leading_in(at)[sketches.index_in(sketch.leading_in(at), wire.from)]
  to = @leading_out(at)[sketches.index_in(sketch.leading_out(at), wire.to)]
  top = Sweep { left: from.right, right: to.left, start: from.top, end: to.top }
  levels = Set.of(sketch.joints.flat_map(links => links.map(link => link.level)) + [0]).keys()
  layer = levels.count(level => level < wire.level)
  Course { top, bottom: Sweep { ..top, start: from.bottom, end: to.bottom }, layer }
}
