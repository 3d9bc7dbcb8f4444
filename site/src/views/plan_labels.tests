import test_tabs { BrowserTab, css, open_tab }
import ../rules/yards { crowded_yard, one_mast_yard }
import ../steps { are_apart, are_clear_of, boxes_of, corners_of, enter, open_plan, pick }

with test_tabs

fn names(tab: BrowserTab) -> List<Text> { tab.texts(css("#plan .labels .name")) }

test "the example has room for every label" {
  tab = open_tab("/")
  tab.resize(1440, 900)
  expect names(tab).size == 22 and tab.count(css("#plan .labels .detail")) == 22
}

test "on a full site, no label hides another, a piece or a scale" {
  set_time_limit(180s)
  tab = open_plan(crowded_yard())
  shown = boxes_of(tab, "#plan .labels", "text")
  expect 30 < shown.size < 200 and are_apart(shown)
  expect are_clear_of(shown, boxes_of(tab, "#plan .pieces", ".equipment"))
  expect are_clear_of(shown, boxes_of(tab, "#plan .pieces", ".footing"))
  expect are_clear_of(shown, boxes_of(tab, "#plan > g", ".tick"))
}

test "a label that's left out comes back when its piece is selected, or on zooming in" {
  set_time_limit(180s)
  tab = open_plan(crowded_yard())
  expect not names(tab).has("T98")
  pick(tab, 29.0, 145.0)
  expect names(tab).has("T98")
  tab.click("Deselect")
  expect not names(tab).has("T98")
  for _ in 0..7 { tab.click("Zoom in") }
  expect names(tab).size == 200
}

// The line passes under T2's label, and then T3's, which runs from about 38.5 m to 46 m.
test "the section's line has a gap where a label is" {
  tab = open_plan(one_mast_yard())
  for name in ["A", "B"] { enter(tab, "{name}, south", "35") }
  xs = corners_of(tab, "#plan .cut").map(it => it.0)
  [start, _, _, west, east, end] = xs else panic("there should be two gaps")
  expect start == 0.0 and end == 100.0
  fence = tab.bounding_box(css("#site"))
  label = tab.bounding_box(css("#plan .labels text", text: "T3 5.0 m"))
  expect 38.0 < west and fence.x + fence.width * west / 100.0 < label.x
  expect east < 50.0 and fence.x + fence.width * east / 100.0 > label.x + label.width
}

test "neither the zoom buttons nor the section's ends cover the plan's scales" {
  set_time_limit(180s)
  tab = open_plan(crowded_yard())
  tab.press("escape")
  for (field, place) in [("A, south", "100"), ("B, south", "300")] { enter(tab, field, place) }
  tab.resize(each(1440, 390), 900)
  ticks = boxes_of(tab, "#plan > g", ".tick")
  expect are_clear_of(ticks, boxes_of(tab, "#plan .pieces", ".handle"))
  expect are_clear_of(ticks, boxes_of(tab, "*", ".zoom"))
}
