import test_tabs { css, role }
import ../rules/pieces { Piece }
import ../rules/yards { coarsely_sampled_yard, item, largest_yard, mast, one_mast_yard, yard }
import ../steps { enter, open_plan, schedule_rows, text_of }

with test_tabs

test "each item is listed once, with the exposed ones first" {
  tab = open_plan(one_mast_yard())
  expect schedule_rows(tab)
    == ["T3, 5.0 m, −0.8 m, Exposed", "T4, 3.0 m, none, Exposed", "T2, 5.0 m, +3.7 m, Protected"]
  expect text_of(tab, "#tally") == "1 of 3 protected · sampled every 1.0 m"
  expect not tab.overflows_horizontally(css(".schedule"))
  expect not tab.overflows_horizontally(css(".results"))

  // This sphere stands off 36 m, so over T3's corner it's 45 − √(45² − 26²) = 8.27 m up.
  tab.click("Level III")
  expect tab.value("Sphere radius") == "45.0"
  expect schedule_rows(tab)[2] == "T3, 5.0 m, +3.2 m, Protected"
  expect text_of(tab, "#verdict") == "1 item is exposed"
}

test "each protection level has the standard's radius" {
  tab = open_plan(one_mast_yard())
  for (level, radius) in [("I", "20.0"), ("II", "30.0"), ("III", "45.0"), ("IV", "60.0")] {
    tab.click("Level {level}")
    expect tab.value("Sphere radius") == radius
  }
}

test "two items with the same name and place are each listed and counted" {
  twin = item(1, 50.0, 30.0, 2.0, 2.0, 5.0)
  tab = open_plan(yard([twin, Piece { ..twin, id: 2 }]))
  expect schedule_rows(tab) == ["T1, 5.0 m, none, Exposed", "T1, 5.0 m, none, Exposed"]
  expect text_of(tab, "#verdict") == "2 items are exposed"
}

test "a pass that depends on coarse sampling is marked" {
  var plan = coarsely_sampled_yard()
  plan.spacing = 1.0
  tab = open_plan(plan)
  expect schedule_rows(tab) == ["T5, 13.1 m, −0.2 m, Exposed"]
  enter(tab, "Sampling distance", "5")
  expect schedule_rows(tab) == ["T5, 13.1 m, −0.2 m, Protected*"]
  expect text_of(tab, "#verdict") == "Sample more finely"
  expect text_of(tab, "#tally") == "1 of 1 protected · sampled every 5.0 m"
  tab.click(role(:button, "M1"))
  expect tab.has_text(css("#advice"), "Sample more finely first.")
}

// The sphere sags to 13 m at the middle of T5, which is half way between the finest samples.
test "a touch between the finest samples doesn't ask for finer ones" {
  var plan = coarsely_sampled_yard()
  plan.put(item(5, 50.0, 30.0, 5.1, 5.1, 13.0))
  plan.spacing = 0.1
  tab = open_plan(plan)
  tab.click(role(:button, "M1"))
  expect schedule_rows(tab) == ["T5, 13.0 m, −0.1 m, Protected*"]
  expect text_of(tab, "#verdict") == "Touched between samples"
  expect tab.texts(css(".results .alert, #advice p")).all(it => it.contains("Raise or move a mast"))
  expect not tab.screen().contains("finely") and not tab.screen().contains("smaller sampling")
}

test "the largest top can be sampled at the finest distance" {
  var plan = largest_yard()
  plan.put(mast(1, 1.0, 1.0, 18.0))
  plan.put(item(2, 151.0, 150.0, 298.0, 300.0, 8.0))
  tab = open_plan(plan)
  enter(tab, "Sampling distance", "0.1")
  tab.click(role(:button, "T2"))
  expect tab.has_text(css("#result"), "of its 8,945,981 top samples, taken every 0.1 m.")
}

test "a setting that's out of range is turned down" {
  tab = open_plan(one_mast_yard())
  enter(tab, "Sampling distance", each("0", "5.1", "0.25", ""))
  expect tab.is_visible("Sampling distance: enter 0.1 to 5.0 m, in steps of 0.1 m.")
  expect tab.value("Sampling distance") == "1.0" and tab.is_disabled("Undo")
}

test "an empty yard says so" {
  tab = open_plan(yard([]))
  expect text_of(tab, "#verdict") == "No equipment yet"
  expect tab.is_visible("Equipment will be listed here.")
}
