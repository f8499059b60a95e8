// Checks what the SVG's legend says of each journey.
import ./drawings { Element }
import ./models
import ./room_models
import ./samples
import ./traces

test "the legend gives each journey's number, colour, ends and lane changes" (seed: u64) {
  sketch = samples.random_sketch(seed)
  drawing = drawings.of(sketch)
  road = samples.road_of(sketch)
  badges =
    drawing.all("circle", "mark").filter(each => not traces.is_on_road(drawing, each.number("cy")))
  expect badges.size == sketch.journeys().size
  for index, errand in sketch.journeys() {
    row: List<Element> = drawing.elements.filter(each => each.order > badges[index].order)
    way = models.chosen_way(road, models.trip_of(sketch, errand))
    expect row[..3].map(each => each.text)
      == ["{index + 1}", "{errand.label()}: ", models.summary(way)]
    expect row[1].number("y") == badges[index].number("cy") + 4
  }

  for trace in traces.of(drawing) { expect trace.colour == badges[trace.number - 1].get("fill") }
}

test "just the journeys that are too tight are dotted, and the legend words them as the report does" (
  seed: u64,
) {
  for room in 1..=8 {
    sketch = samples.cramped_sketch(seed +% u64(room))
    drawing = drawings.of(sketch, room: room)
    road = samples.road_of(sketch)
    trips = sketch.journeys().map(errand => models.trip_of(sketch, errand))
    expect drawing.elements.filter(each => each.tag == "tspan").map(each => each.text)
      == trips.map(trip => room_models.summary(road, trip, room))
    for trace in traces.of(drawing) {
      is_too_tight = room_models.is_too_tight(road, trips[trace.number - 1], room)
      expect trace.pieces.all(piece => piece.is_dotted == is_too_tight)
    }
  }
}
