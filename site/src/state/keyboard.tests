import test_tabs { css }
import ../rules/pieces { Piece }
import ../rules/yards { mast, one_mast_yard, uneven_yard }
import ../steps { hold, let_go, open_plan, pick, point, saved, saved_place, text_of }

with test_tabs

test "keys move, raise and delete the selected piece, but not while a field has them" {
  tab = open_plan(one_mast_yard())
  pick(tab, 30.0, 30.0)
  for key in ["right", "right", "up", "]", "]", "["] { tab.press(key) }
  expect saved_place(tab, "M1") == "31.0, 29.5" and tab.value("Top height") == "18.1"
  tab.press_in("Name", "delete")
  expect saved(tab).plan.masts().size == 1
  tab.press_in("Site plan", "delete")
  expect saved(tab).plan.masts().is_empty()
}

test "Escape or Undo ends a drag, and the rest of that drag does nothing" {
  tab = open_plan(one_mast_yard())
  hold(tab, 30.0, 30.0)
  point(tab, 60.0, 10.0)
  expect text_of(tab, "#verdict") == "3 items are exposed"
  tab.press(each("escape", "ctrl+z"))
  let_go(tab, 70.0, 10.0)
  expect text_of(tab, "#verdict") == "2 items are exposed"
  expect saved(tab).plan == one_mast_yard() and tab.value("Name") == "M1"
}

test "each way that a drag moves a view of the site, an arrow key moves it too" {
  set_time_limit(120s)
  tab = open_plan(one_mast_yard())
  (angle, drawing, ground) = each(("Plan", "#plan", "#site"), ("3D", "#model", "#model .ground"))
  tab.click(angle)
  start = tab.bounding_box(css(ground))
  for (there, back) in [("left", "right"), ("up", "down")] {
    tab.press_in(css(drawing), there)
    expect tab.bounding_box(css(ground)) != start
    tab.press(back)
    expect tab.bounding_box(css(ground)) == start
  }

  expect tab.is_disabled("Undo")
}

test "the key for taller does nothing to a road or a 60 m mast, and says why a wire can't rise" {
  var plan = uneven_yard()
  plan.put(Piece(5, "Road 1", :road, 50.0, 50.0))
  plan.put(mast(1, 10.0, 30.0, 60.0))
  tab = open_plan(plan)
  for (name, x, y) in [("Road 1", 50.0, 50.0), ("M1", 10.0, 30.0)] {
    pick(tab, x, y)
    tab.press("]")
    expect tab.value("Name") == name and tab.count(css(".toast")) == 0
  }

  pick(tab, 30.0, 30.0)
  tab.press("]")
  expect tab.is_visible("W1 would be fixed higher than M2.") and tab.count(css(".toast")) == 1
  expect saved(tab).plan == plan and tab.is_disabled("Undo")
}
