import test_tabs { BrowserTab, css, role }
import ../rules/yards { mast, one_mast_yard, one_wire_yard, two_wire_yard, yard }
import ../steps { corners_of, enter, hold, let_go, open_plan, pick, saved_place, text_of }

with test_tabs

// The corners of one of the section's paths in metres, going by the ends of the ground line.
fn measured(tab: BrowserTab, selector: Str, length: F64) -> List<(F64, F64)> {
  [.., (right, _), (start, base)] =
    corners_of(tab, "#section .sheltered") else panic("there's no ground line")
  metre = (right - start) / length
  corners_of(tab, "#section {selector}")
    .map(((x, y)) => (((x - start) / metre).round_to(1), ((base - y) / metre).round_to(1)))
}

test "the section draws the canopy and the equipment on the line to one scale" {
  tab = open_plan(one_mast_yard())
  expect text_of(tab, "#section .item .name") == "T2 | T4"
  expect measured(tab, ".item:not(.exposed) .body", 100.0)
    == [(26.0, 5.0), (28.0, 5.0), (28.0, 0.0), (26.0, 0.0)]
  edge = measured(tab, ".canopy", 100.0)
  expect [(5.0, 0.0), (20.0, 4.3), (30.0, 18.0), (40.0, 4.3), (55.0, 0.0)].all(it => edge.has(it))
}

test "a cut through the selected item marks the exposed stretch of its top" {
  tab = open_plan(one_mast_yard())
  tab.click(role(:button, "T3"))
  tab.click("Cut north to south through T3")
  expect text_of(tab, "#section-length") == "60.0 m"
  expect measured(tab, ".struck", 60.0) == [(35.5, 5.0), (36.0, 5.0)]
  expect text_of(tab, "#section .pole text") == "M1 (7 m off the line)"
}

test "a line is drawn from a mast without moving it, and then its end is dragged" {
  tab = open_plan(one_mast_yard())
  tab.click("Draw a line")
  pick(tab, 70.0, 10.0)
  expect tab.is_disabled("Undo") and tab.is_visible("Drag across the plan, from A to B.")
  hold(tab, 30.0, 30.0)
  let_go(tab, 46.0, 42.0)
  expect text_of(tab, "#section-length") == "20.0 m"
    and text_of(tab, "#section .item .name") == "T3"
  expect saved_place(tab, "M1") == "30.0, 30.0"
  hold(tab, 46.0, 42.0)
  let_go(tab, 95.0, 30.0)
  expect text_of(tab, "#section-length") == "65.0 m"
    and text_of(tab, "#section .item .name") == "T4"

  // The ends can't meet, and the mast can still be picked up from under one.
  hold(tab, 95.0, 30.0)
  let_go(tab, 30.0, 30.0)
  hold(tab, 30.0, 30.0)
  let_go(tab, 50.0, 10.0)
  expect text_of(tab, "#section-length") == "65.0 m" and saved_place(tab, "M1") == "50.0, 10.0"
}

test "the line stays on a site that shrinks" {
  tab = open_plan(yard([]))
  enter(tab, "West to east", "40")
  expect text_of(tab, "#section-length") == "40.0 m"
}

test "dragging A leaves B where it is" {
  tab = open_plan(one_mast_yard())
  hold(tab, 0.0, 30.0)
  let_go(tab, 80.0, 30.0)
  expect text_of(tab, "#section-length") == "20.0 m"
  expect measured(tab, ".struck", 20.0)
    .all(((distance, height)) => 9.0 <= distance <= 11.0 and height == 3.0)
  expect text_of(tab, "#section .item .name") == "T4"
}

test "the section marks the wires that it crosses, and names those that the sphere rests on" {
  tab = open_plan(two_wire_yard(top: 13.2))
  for (field, place) in [
    ("A, east", "50"), ("A, south", "10"), ("B, east", "50"), ("B, south", "50"),
  ] {
    enter(tab, field, place)
  }

  expect text_of(tab, "#section .wire-mark text") == "W1 | W2"
  expect tab.count(css("#section circle.wire")) == 2
  expect [(10.0, 15.0), (20.0, 13.3), (30.0, 15.0)].all(
    it => measured(tab, ".canopy", 40.0).has(it)
  )
  expect text_of(tab, "#readout")
    == "At 20.0 m the sphere comes down to 13.28 m, resting on W1 and W2."
}

test "a section along a wire marks it at its height less its sag" {
  tab = open_plan(one_wire_yard())
  expect measured(tab, "path.wire", 100.0) == [(10.0, 13.4), (90.0, 13.4)]
  expect text_of(tab, "#readout") == "At 50.0 m the sphere comes down to 13.40 m, resting on W1."
}

test "a slanting section can be set without a pointer" {
  tab = open_plan(one_mast_yard())
  for (field, place) in [("A, east", "30"), ("B, east", "46"), ("B, south", "42")] {
    enter(tab, field, place)
  }

  expect text_of(tab, "#section-length") == "20.0 m"
    and text_of(tab, "#section .item .name") == "T3"
}

test "an end of the section can't be typed outside the fence, or onto the other end" {
  tab = open_plan(one_mast_yard())
  enter(tab, "A, south", "60.1")
  expect tab.is_visible("A, south: enter 0.0 to 60.0 m, in steps of 0.1 m.")
  enter(tab, "A, east", "100")
  expect tab.is_visible("A and B can't be in the same place.")
  expect tab.value("A, east") == "0.0" and tab.is_disabled("Undo")
}

test "a mast is faint if the line misses its footing, and isn't drawn from over 15 m away" {
  var plan = yard([
    mast(1, 20.0, 31.0, 18.0), mast(2, 40.0, 31.1, 18.0),
    mast(3, 60.0, 45.0, 18.0), mast(4, 80.0, 45.1, 18.0),
  ])
  plan.radius = 30.0
  plan.spacing = 0.5
  tab = open_plan(plan)
  faint = "M2 (1 m off the line) | M3 (15 m off the line)"
  expect text_of(tab, "#section .pole text") == "M1 | {faint}"
  expect text_of(tab, "#section .beyond text") == faint
  expect tab.count(css("#section .pole path")) == 3 and tab.count(css("#section .beyond path")) == 2
  solid = tab.bounding_box(css("#section .pole:not(.beyond) path"))
  expect tab.bounding_boxes(css("#section .beyond path")).all(it => it.x > solid.x)
}
