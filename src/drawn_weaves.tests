// Compares the highlights in the SVG with the weaves that a plain search finds.
import ./drawings { Drawing }
import ./models { PlainWeave }
import ./samples

fn expect_highlights(drawing: Drawing, weaves: [PlainWeave]) {
  // The key has a sample too, below the road.
  highlights =
    drawing.all("rect", "weave").filter(each => each.rect().top < drawing.columns[0].bottom)
  brackets = drawing.all("path", "bracket")
  labels = drawing.all("text", "warning middle")
  expect highlights.size == weaves.size and brackets.size == weaves.size
  expect labels.map(label => label.text) == weaves.map(weave => weave.label)

  for i, weave in weaves {
    left = drawing.columns[weave.first].left
    right = drawing.columns[weave.last].right
    shaded = highlights[i].rect()
    expect shaded.left == left and shaded.right == right
    for at in weave.first..=weave.last {
      expect drawing.lanes(at)
        .all(lane => shaded.top < lane.top.start and lane.bottom.start < shaded.bottom)
    }

    // The columns are opaque, and would hide a highlight that came before them.
    expect drawing.all("rect", "column").all(column => column.order < highlights[i].order)

    y = drawings.to_number(brackets[i].get("d").words().get(2) else "")
    expect brackets[i].get("d") == "M {left} {y} v 8 H {right} v -8" and y >= shaded.bottom
    expect left < labels[i].number("x") < right and y < labels[i].number("y") < y + 30
  }
}

// Many random roads have no weave, so each run tries a batch of them.
test "exactly the sections of each short weave are shaded, bracketed and labelled" (seed: u64) {
  for short in 300..=1200 by 100 {
    sketch = samples.random_sketch(seed +% u64(short))
    weaves = models.weaves(samples.road_of(sketch), short)
    expect_highlights(drawings.of(sketch, short), weaves)
  }
}

test "between solid lines, the shading and the bracket cover just where the traffic meets" (
  seed: u64,
) {
  sketch = samples.random_corridor(seed)
  expect_highlights(drawings.of(sketch, 400), models.weaves(samples.road_of(sketch), 400))
}
