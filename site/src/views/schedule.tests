import test_tabs { css }
import ../rules/pieces { Piece }
import ../rules/yards { item, one_mast_yard, yard }
import ../steps { open_plan, schedule_rows, text_of }

with test_tabs

test "each item is listed once, with the exposed ones first" {
  tab = open_plan(one_mast_yard())
  expect schedule_rows(tab)
    == ["T3, 5.0 m, −0.8 m, Exposed", "T4, 3.0 m, none, Exposed", "T2, 5.0 m, +3.7 m, Protected"]
  expect text_of(tab, "#tally") == "1 of 3 protected · sampled every 1.0 m"
  expect not tab.overflows_horizontally(css(".schedule"))
  expect not tab.overflows_horizontally(css(".results"))

  // This sphere stands off 36 m, so over T3's corner it's 45 − √(45² − 26²) = 8.27 m up.
  tab.click("Level III")
  expect tab.value("Sphere radius") == "45.0"
  expect schedule_rows(tab)[2] == "T3, 5.0 m, +3.2 m, Protected"
  expect text_of(tab, "#verdict") == "1 item is exposed"
}

test "two items with the same name and place are each listed and counted" {
  twin = item(1, 50.0, 30.0, 2.0, 2.0, 5.0)
  tab = open_plan(yard([twin, Piece { ..twin, id: 2 }]))
  expect schedule_rows(tab) == ["T1, 5.0 m, none, Exposed", "T1, 5.0 m, none, Exposed"]
  expect text_of(tab, "#verdict") == "2 items are exposed"
}
