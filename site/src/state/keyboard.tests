import test_tabs { css }
import ../rules/yards { one_mast_yard }
import ../steps { enter, hold, let_go, open_plan, pick, point, saved, saved_place, text_of }

with test_tabs

test "keys move, raise and delete the selected piece, but not while a field has them" {
  tab = open_plan(one_mast_yard())
  pick(tab, 30.0, 30.0)
  for key in ["right", "right", "up", "]", "]", "["] { tab.press(key) }
  expect saved_place(tab, "M1") == "31.0, 29.5" and tab.value("Top height") == "18.1"
  tab.press_in("Name", "delete")
  expect saved(tab).plan.masts().size == 1
  tab.press_in("Site plan", "delete")
  expect saved(tab).plan.masts().is_empty()
}

test "Escape or Undo ends a drag, and the rest of that drag does nothing" {
  tab = open_plan(one_mast_yard())
  hold(tab, 30.0, 30.0)
  point(tab, 60.0, 10.0)
  expect text_of(tab, "#verdict") == "3 items are exposed"
  tab.press(each("escape", "ctrl+z"))
  let_go(tab, 70.0, 10.0)
  expect text_of(tab, "#verdict") == "2 items are exposed"
  expect saved(tab).plan == one_mast_yard() and tab.value("Name") == "M1"
}

test "each way that a drag moves a view of the site, an arrow key moves it too" {
  set_time_limit(120s)
  tab = open_plan(one_mast_yard())
  (angle, drawing, ground) = each(("Plan", "#plan", "#site"), ("3D", "#model", "#model .ground"))
  tab.click(angle)
  start = tab.bounding_box(css(ground))
  for (there, back) in [("left", "right"), ("up", "down")] {
    tab.press_in(css(drawing), there)
    expect tab.bounding_box(css(ground)) != start
    tab.press(back)
    expect tab.bounding_box(css(ground)) == start
  }

  expect tab.is_disabled("Undo")
}
