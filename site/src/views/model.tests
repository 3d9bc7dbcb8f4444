import test_tabs { BrowserTab, css, open_tab, role }
import ../rules/yards { crowded_yard, one_mast_yard, one_wire_yard }
import ../steps { are_apart, boxes_of, corners_of, number_in, open_plan, text_of }

with test_tabs

// It's rounded as a path's corners are.
fn tip_of(tab: BrowserTab, circle: Str) -> (F64, F64) {
  (number_in(tab, circle, "cx").round_to(2), number_in(tab, circle, "cy").round_to(2))
}

test "the 3D view marks the exposed tops, and its net hangs from the mast's tip as it turns" {
  tab = open_plan(one_mast_yard())
  tab.click("3D")
  expect tab.count(css("#model .solid")) == 3 and tab.count(css("#model .shading")) == 2
  expect text_of(tab, "#model .warns") == "T3 | T4"
  before = tab.bounding_box(css("#model .pole"))
  tab.point_at(css("#model"), 100.0, 100.0)
  tab.pointer_down()
  tab.point_at(css("#model"), 500.0, 120.0)
  tab.pointer_up()
  expect tab.bounding_box(css("#model .pole")).x > before.x + 100.0
  expect corners_of(tab, ".threads").has(tip_of(tab, "#model .pole circle"))
}

test "asking to draw a line goes back to the plan" {
  tab = open_plan(one_mast_yard())
  tab.click("3D")
  expect not tab.is_visible(css("#plan"))
  tab.click("Draw a line")
  expect tab.is_visible(css("#plan"))
}

test "a wire hangs between its masts' tips in 3D" {
  tab = open_plan(one_wire_yard())
  tab.click("3D")
  for mast in ["#model .pole:has(~ .pole) circle", "#model .pole ~ .pole circle"] {
    expect corners_of(tab, "#model .wire").has(tip_of(tab, mast))
  }
}

test "on a full site, no name in 3D hides another" {
  set_time_limit(180s)
  tab = open_plan(crowded_yard())
  tab.click("3D")
  shown = boxes_of(tab, "#model", "text")
  expect shown.size > 20 and are_apart(shown)
}

test "the example has room in 3D for the name of each mast and exposed item" {
  tab = open_tab("/")
  tab.resize(1440, 900)
  tab.click("3D")
  expect text_of(tab, "#model text") == "M1 | M2 | M3 | M4 | M5 | M6 | M7 | T2 | Control room"
}

test "as the example opens in 3D, M5 is drawn over Main bus, and Main bus over M3" {
  tab = open_tab("/")
  tab.resize(1440, 900)
  tab.click("3D")
  (name, expected) = each(("M5", 1), ("M3", 0))
  tab.press("escape")
  tab.click(role(:button, name))
  tip = tab.attribute(css("#model .pole.selected circle"), "cx") else panic("no mast is selected")
  tab.click(role(:button, "Main bus"))
  expect tab.count(css("#model .solid.selected ~ .pole circle[cx='{tip}']")) == expected
}
