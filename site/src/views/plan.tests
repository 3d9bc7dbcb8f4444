import test_tabs { css }
import ../rules/pieces { Piece }
import ../rules/yards { mast, one_mast_yard, one_wire_yard, yard }
import ../steps {
  hold, let_go, open_plan, pick, pixel_of, point, saved_place, schedule_rows, text_of,
}

with test_tabs

// T3 runs from (36, 34) to (38, 36). Its exposed samples are (37, 36), (38, 35) and (38, 36).
test "the shading covers the exposed samples, and no others" {
  tab = open_plan(yard([one_mast_yard().pieces[0], one_mast_yard().pieces[2]]))
  cells = (tab.attribute(css("#plan .shading"), "d") else "").split('Z').list().sorted()
  expect cells == [
    "",
    "M36.5 35.5L37.5 35.5L37.5 36L36.5 36",
    "M37.5 34.5L38 34.5L38 35.5L37.5 35.5",
    "M37.5 35.5L38 35.5L38 36L37.5 36",
  ]
}

test "the verdicts follow a dragged mast, and the whole drag is one step to undo" {
  tab = open_plan(one_mast_yard())
  hold(tab, 30.5, 30.0)
  point(tab, 86.5, 30.0)
  expect text_of(tab, "#plan .warns .name") == "T2 | T3"
  let_go(tab, 33.5, 31.0)
  expect text_of(tab, "#plan .warns .name") == "T4"
  expect saved_place(tab, "M1") == "33.0, 31.0"
  tab.click("Undo")
  expect saved_place(tab, "M1") == "30.0, 30.0" and tab.is_disabled("Undo")
}

test "a mast slides along a road instead of standing on it, and stops at the fence" {
  tab = open_plan(yard([mast(1, 40.0, 20.0, 18.0), Piece(2, "Haul road", :road, 50.0, 30.0)]))
  hold(tab, 40.0, 20.0)
  point(tab, 55.0, 30.0)
  expect text_of(tab, "#plan .objection") == "Haul road is in the way."
  tab.pointer_up()
  expect saved_place(tab, "M1") == "55.0, 20.0"
  expect tab.count(css("#plan .objection")) == 0
  hold(tab, 55.0, 20.0)
  let_go(tab, 103.0, 50.0)
  expect saved_place(tab, "M1") == "99.0, 50.0"
}

test "a drag that a second finger or the browser interrupts changes nothing" {
  tab = open_plan(one_mast_yard())
  (x, y) = pixel_of(tab, 30.0, 30.0)
  tab.finger_down(css("#plan"), x, y)
  tab.finger_move(css("#plan"), x + 200.0, y)
  expect text_of(tab, "#verdict") == "3 items are exposed"
  if each(true, false) {
    tab.finger_down(css("#plan"), x, y + 50.0, finger: 2)
    tab.finger_up()
  } else {
    tab.cancel_touch()
  }

  expect text_of(tab, "#verdict") == "2 items are exposed" and tab.is_disabled("Undo")
}

test "a piece lands under the pointer after zooming and panning" {
  tab = open_plan(one_mast_yard())
  whole = tab.bounding_box(css("#site"))
  tab.click("Zoom in")
  hold(tab, 50.0, 20.0)
  let_go(tab, 60.0, 22.0)
  expect tab.bounding_box(css("#site")).width.is_near(whole.width * 1.5, 1.0)
  hold(tab, 37.0, 35.0)
  let_go(tab, 45.0, 25.5)
  expect saved_place(tab, "T3") == "45.0, 25.5"
  tab.click("Show the whole site")
  expect tab.bounding_box(css("#site")) == whole
}

test "a click selects a piece without pulling it onto the grid" {
  tab = open_plan(yard([mast(1, 40.2, 20.3, 18.0)]))
  pick(tab, 40.0, 20.0)
  expect tab.count(css("#plan .selection")) == 1 and tab.is_disabled("Undo")
  pick(tab, 70.0, 50.0)
  expect tab.count(css("#plan .selection")) == 0
}

test "equipment under a wire can still be dragged, and the wire is selected over a road" {
  var plan = one_wire_yard()
  plan.put(Piece(5, "Road 1", :road, 30.0, 30.0))
  tab = open_plan(plan)
  pick(tab, 30.0, 30.0)
  expect tab.value("Name") == "W1"
  hold(tab, 50.0, 30.0)
  let_go(tab, 50.0, 10.0)
  expect schedule_rows(tab) == ["T1, 8.0 m, −7.9 m, Exposed"]
}
