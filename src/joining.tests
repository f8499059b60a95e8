// Rule 2, judged from the plan as it's written, and not from the places that its ramps are given.
import random
import ./plan
import ./samples
import ./sketches { Link, Sketch, Stretch }

// Returns the line of joint `at` that has this number in the plan.
fn link_on_line(sketch: Sketch, at: Int, line_number: Int) -> Link {
  sketch.joints[at][line_number - (at + 2) - sketch.joints[..at].sum(links => links.size)]
}

// The sketch is valid, except perhaps at joint `at`.
fn expect_fair_verdict(sketch: Sketch, at: Int) {
  _ = plan.parse(sketch.text()) catch mistake {
    if sketch.has_repeat(at) {
      expect mistake.message.ends_with(" is listed twice")
    } else {
      expect_real_crossing(sketch, at, mistake)
    }

    return
  }

  expect not sketch.has_repeat(at) and not sketch.has_crossing(at)
}

// The lines that the message blames have to cross each other.
fn expect_real_crossing(sketch: Sketch, at: Int, mistake: Mistake) {
  later = link_on_line(sketch, at, mistake.line_number)
  (_, some(rest)) = mistake.message.cut_text(" (line ") else {
    expect mistake.message.starts_with(
      "the lanes of {later.kind} \"{later.name}\" cross each other"
    )
    expect sketch.cross(at, later.wires(), later.wires())
    return
  }

  earlier = link_on_line(sketch, at, rest.cut(')').0.to_int() else panic("expected a line number"))
  expect sketch.cross(at, earlier.wires(), later.wires())
  expect rest.ends_with("without a bridge") == (later.level == 0)
}

test "one more line in a valid plan is refused exactly if it crosses or repeats" (seed: u64) {
  var rng = random.new(seed)
  valid = samples.random_sketch(rng.next())
  for at, links in valid.joints {
    for _ in 0..10 {
      var sketch = copy valid
      link = samples.random_link(edit rng, valid, at)
      sketch.joints[at].insert(rng.below(links.size + 1), link)
      expect_fair_verdict(sketch, at)
    }
  }
}

// Lists every feed, and every ramp of one or two lanes, between two sections with lanes a and b.
fn every_link(name: Str, level: Int) -> List<Link> {
  var links = List<Link>()
  for one in ["a", "b"] {
    for other in ["a", "b"] {
      links.push(Link { kind: :feed, from: [one], to: [other], level })
    }
  }

  choices: List<List<Text>> = [["a"], ["b"], ["a", "a"], ["a", "b"], ["b", "a"], ["b", "b"]]
  for lanes in choices {
    for side in ["left", "right"] {
      links.push(sketches.ramp(:entrance, side, name, lanes, level))
      links.push(sketches.ramp(:exit, side, name, lanes, level))
    }
  }

  links
}

test "any two lines between sections of two lanes are refused exactly if they cross or repeat" {
  (first_level, second_level) = each((0, 0), (0, 1), (1, 0), (1, 1), (1, 2))
  section = Stretch { name: "S", length: 1, lanes: ["a", "b"], markings: [":"] }

  // A joint needs a feed, and this one is above all the others.
  overhead = Link { kind: :feed, from: ["a"], to: ["a"], level: 255 }
  for first in every_link("P", first_level) {
    for second in every_link("Q", second_level) {
      var links: List<Link> = [first, second]
      if not links.any(link => link.kind is :feed) { links.push(overhead) }
      expect_fair_verdict(Sketch { sections: [section, section], joints: [links] }, 0)
    }
  }
}
