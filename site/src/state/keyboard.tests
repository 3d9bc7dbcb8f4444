import test_tabs { css }
import ../rules/yards { one_mast_yard }
import ../steps { enter, hold, let_go, open_plan, pick, point, saved, saved_place, text_of }

with test_tabs

test "keys move, raise and delete the selected piece, but not while a field has them" {
  tab = open_plan(one_mast_yard())
  pick(tab, 30.0, 30.0)
  for key in ["right", "right", "up", "]", "]", "["] { tab.press(key) }
  expect saved_place(tab, "M1") == "31.0, 29.5" and tab.value("Top height") == "18.1"
  tab.press_in("Name", "delete")
  expect saved(tab).plan.masts().size == 1
  tab.press_in("Site plan", "delete")
  expect saved(tab).plan.masts().is_empty()
}

test "Escape or Undo ends a drag, and the rest of that drag does nothing" {
  tab = open_plan(one_mast_yard())
  hold(tab, 30.0, 30.0)
  point(tab, 60.0, 10.0)
  expect text_of(tab, "#verdict") == "3 items are exposed"
  tab.press(each("escape", "ctrl+z"))
  let_go(tab, 70.0, 10.0)
  expect text_of(tab, "#verdict") == "2 items are exposed"
  expect saved(tab).plan == one_mast_yard() and tab.value("Name") == "M1"
}

test "a slanting section can be set without a pointer" {
  tab = open_plan(one_mast_yard())
  for (field, place) in [("A, east", "30"), ("B, east", "46"), ("B, south", "42")] {
    enter(tab, field, place)
  }

  expect text_of(tab, "#section-length") == "20.0 m"
    and text_of(tab, "#section .item .name") == "T3"
}

test "an end of the section can't be typed outside the fence, or onto the other end" {
  tab = open_plan(one_mast_yard())
  enter(tab, "A, south", "60.1")
  expect tab.is_visible("A, south: enter 0.0 to 60.0 m, in steps of 0.1 m.")
  enter(tab, "A, east", "100")
  expect tab.is_visible("A and B can't be in the same place.")
  expect tab.value("A, east") == "0.0" and tab.is_disabled("Undo")
}

test "each way that a drag moves a view of the site, an arrow key moves it too" {
  set_time_limit(120s)
  tab = open_plan(one_mast_yard())
  (angle, drawing, ground) = each(("Plan", "#plan", "#site"), ("3D", "#model", "#model .ground"))
  tab.click(angle)
  start = tab.bounding_box(css(ground))
  for (there, back) in [("left", "right"), ("up", "down")] {
    tab.press_in(css(drawing), there)
    expect tab.bounding_box(css(ground)) != start
    tab.press(back)
    expect tab.bounding_box(css(ground)) == start
  }

  expect tab.is_disabled("Undo")
}
