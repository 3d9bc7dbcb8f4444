import test_tabs { role }
import ../rules/yards { coarsely_sampled_yard, item, one_mast_yard, yard }
import ../steps { enter, open_plan, pick, saved, saved_place, schedule_rows, text_of }

with test_tabs

test "a yard is built up from nothing" {
  tab = open_plan(yard([]))
  tab.click("Add equipment")
  tab.click("Transformer")
  expect schedule_rows(tab) == ["T1, 6.0 m, none, Exposed"]
  expect text_of(tab, "#result p")
    == "The sphere touches 70 of its 70 top samples, taken every 1.0 m. | "
      + "The sphere reaches the ground within its footprint."
  expect saved_place(tab, "T1") == "50.0, 30.0"
  tab.click("Add a mast")
  tab.click("Add a mast")
  expect (saved_place(tab, "M1"), saved_place(tab, "M2")) == ("50.0, 24.0", "50.0, 36.0")
  expect text_of(tab, "#verdict") == "Everything is protected"
}

test "an item's result follows its height" {
  tab = open_plan(one_mast_yard())
  tab.click(role(:button, "T3"))
  expect text_of(tab, "#result p")
    == "The sphere touches 3 of its 9 top samples, taken every 1.0 m. | "
      + "Its whole footprint is protected up to 4.2 m."
  enter(tab, "Top height", "4.2")
  expect text_of(tab, "#result h2") == "Protected"
  enter(tab, "Top height", "4.3")
  expect text_of(tab, "#result h2") == "Exposed"
}

test "an item's result says if it's touched between samples" {
  tab = open_plan(coarsely_sampled_yard())
  tab.click(role(:button, "T5"))
  expect text_of(tab, "#result p")
    == "The sphere touches none of its 4 top samples, taken every 5.0 m. | "
      + "But it does touch the top between them. | Its whole footprint is protected up to 12.9 m."
}

test "an entry that would break the plan is turned down, with the reason" {
  tab = open_plan(one_mast_yard())
  enter(tab, "West to east", "80")
  expect tab.is_visible("T4 would be outside the fence.") and tab.value("West to east") == "100.0"
  tab.click(role(:button, "M1"))
  enter(tab, "Centre, east", "27")
  expect tab.is_visible("T2 is in the way.") and tab.value("Centre, east") == "30.0"
  enter(tab, "Name", "  ")
  expect tab.value("Name") == "M1" and tab.is_disabled("Undo")
}

test "a piece is resized, rotated, duplicated and deleted" {
  tab = open_plan(yard([item(1, 50.0, 30.0, 8.0, 2.0, 7.5)]))
  pick(tab, 50.0, 30.0)
  enter(tab, "Size, west–east", "9")
  enter(tab, "Size, north–south", "3")
  enter(tab, "Centre, south", "20")
  expect saved_place(tab, "T1") == "50.0, 20.0"
  tab.click("Rotate")
  tab.click("Duplicate")
  expect saved(tab).plan.pieces.map(it => "{it.name} {it.width} {it.depth} {it.height}")
    == ["T1 3.0 9.0 7.5", "T2 3.0 9.0 7.5"]
  tab.click("Delete")
  expect schedule_rows(tab) == ["T1, 7.5 m, none, Exposed"]
}

test "a mast isn't added to a yard that has no clear ground" {
  tab = open_plan(yard([item(1, 50.0, 30.0, 100.0, 60.0, 3.0)]))
  tab.click("Add a mast")
  expect tab.is_visible("There's no room left for that.") and tab.is_disabled("Undo")
}

test "the site is renamed and resized" {
  tab = open_plan(yard([]))
  enter(tab, "Site name", "Kelvin")
  enter(tab, "North to south", "45")
  expect saved(tab).plan.site == Site { width: 100.0, depth: 45.0 }
  expect text_of(tab, "header p") == "Kelvin"
}

test "a road that's longer than the site is cut down to fit it" {
  tab = open_plan(yard([]))
  enter(tab, "West to east", "25.5")
  tab.click("Add equipment")
  tab.click("Road")
  expect saved(tab).plan.roads().map(it => it.width) == [25.4]
}
