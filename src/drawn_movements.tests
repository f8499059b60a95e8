// Compares the movements and warning marks in the SVG with what the plain searches find.
import ./drawings { Drawing, Element, Rect }
import ./room_models
import ./samples

fn bounds(polygon: Element) -> Rect {
  numbers = polygon.get("points").replace(",", " ").words().map(word => drawings.to_number(word))
  [left, bottom, _, top, right, _] = numbers else panic("a warning mark is a triangle")
  Rect { left, right, top, bottom }
}

// Returns the kind and name of each sign that has a warning mark right beside it.
fn marked_signs(drawing: Drawing) -> List<(Text, Text)> {
  marks = drawing.all("polygon", "caution").map(polygon => bounds(polygon))
  marks.filter(mark => mark.top < drawing.columns[0].bottom).map(mark => {
    expect drawing.columns.any(column => column.left <= mark.left and mark.right <= column.right)
    [sign] = drawing.elements.filter(each => {
      if each.tag != "rect" or each.group is not "entrance" | "exit" { return false }
      Rect { left, right, top, bottom } = each.rect()
      gap = max(mark.left - right, left - mark.right)
      top <= mark.top and mark.bottom <= bottom and 0 < gap <= 8
    }) else panic("a warning mark is beside one sign")

    name = drawing.elements.first_where(each => each.order > sign.order) else panic("it has a name")
    (sign.group, name.text)
  })
}

test "the picture lists the report's movements, and marks just the ramps that they name" (
  seed: u64,
) {
  for room in 1..=8 {
    sketch = samples.cramped_sketch(seed +% u64(room))
    drawing = drawings.of(sketch, room: room)
    road = samples.road_of(sketch)
    lines = drawing.all("text", "heading") + drawing.all("text", "movement")
    expect lines.map(line => line.text) == room_models.movement_lines(sketch, road, room)

    // They come last on the page, each on a row of its own.
    texts = drawing.elements.filter(each => each.tag == "text")
    for line in lines {
      expect texts.all(each => each.order >= line.order or each.number("y") + 20 < line.number("y"))
    }

    var named = List<(Text, Text)>()
    for errand in room_models.lacking_room(sketch, road, room) {
      if errand.from is :ramp(name) { _ = named.push_unique(("entrance", name)) }
      if errand.to is :ramp(name) { _ = named.push_unique(("exit", name)) }
    }

    expect marked_signs(drawing).sorted() == named.sorted()
  }
}

const link_to_market = """
  section "A" 800m a : b : c
  feed a b c
  entrance left "Link" to x
  section "B" 550m x : a : b : c
  feed x a b c
  exit right "Market" from c
  section "C" 900m x : a : b : c
  journey from "Link" to "Market"
  """

test "both ramps of a movement that's too tight are marked, and the key explains the mark" {
  drawing = drawings.of_plan(link_to_market, room: 200)
  expect marked_signs(drawing) == [("entrance", "Link"), ("exit", "Market")]
  expect marked_signs(drawings.of_plan(link_to_market, room: 183)) == []

  at = drawing.elements.find_where(each => each.text == "Ramp of a movement in the list below")
    else panic("it's in the key")
  expect drawing.elements[at - 2].is_a("polygon", "caution")
}

test "without room, the picture says nothing of it" {
  drawing = drawings.of_plan(link_to_market)
  for word in ["room", "tight", "caution", "ovement", "starts at"] {
    expect not drawing.style.contains(word)
    expect not drawing.elements.any(each => "{each.get("class")} {each.text}".contains(word))
  }
}
