import test_tabs
import ../rules/yards { crowded_yard }
import ../steps { are_apart, are_clear_of, boxes_of, enter, open_plan }

with test_tabs

// The line runs through twelve items, and starts at a mast whose label would reach the scale.
test "on a full site, no label in the section hides another or a scale" {
  set_time_limit(180s)
  tab = open_plan(crowded_yard())
  tab.press("escape")
  for (field, place) in [("A, south", "80"), ("B, south", "80"), ("B, east", "300")] {
    enter(tab, field, place)
  }

  shown = boxes_of(tab, "#section .labels", "g")
  expect shown.size > 5 and are_apart(shown)
  expect are_clear_of(shown, boxes_of(tab, "#section", "text"))
}
