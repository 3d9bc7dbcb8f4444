import test_tabs { css, role }
import ../rules/yards { item, largest_yard, mast, one_mast_yard }
import ../steps { enter, open_plan }

with test_tabs

test "each protection level has the standard's radius" {
  tab = open_plan(one_mast_yard())
  for (level, radius) in [("I", "20.0"), ("II", "30.0"), ("III", "45.0"), ("IV", "60.0")] {
    tab.click("Level {level}")
    expect tab.value("Sphere radius") == radius
  }
}

test "a setting that's out of range is turned down" {
  tab = open_plan(one_mast_yard())
  enter(tab, "Sampling distance", each("0", "5.1", "0.25", ""))
  expect tab.is_visible("Sampling distance: enter 0.1 to 5.0 m, in steps of 0.1 m.")
  expect tab.value("Sampling distance") == "1.0" and tab.is_disabled("Undo")
}

test "the largest top can be sampled at the finest distance" {
  var plan = largest_yard()
  plan.put(mast(1, 1.0, 1.0, 18.0))
  plan.put(item(2, 151.0, 150.0, 298.0, 300.0, 8.0))
  tab = open_plan(plan)
  enter(tab, "Sampling distance", "0.1")
  tab.click(role(:button, "T2"))
  expect tab.has_text(css("#result"), "of its 8,945,981 top samples, taken every 0.1 m.")
}
