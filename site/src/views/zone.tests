import test_tabs { BrowserTab, css, role }
import ../rules/yards { item, mast, one_mast_yard, one_wire_yard, yard }
import ../steps { open_plan, text_of }

with test_tabs

fn mask_path(tab: BrowserTab, colour: Str) -> Text {
  tab.attribute(css("#sheltered [fill={colour}]"), "d") else ""
}

// The sphere circles the mast at 24 m. Its slice has a radius of 15 m at 5 m up, and 7 m at 1 m up.
test "the zone is drawn at the selected item's height, or at the slider's" {
  tab = open_plan(one_mast_yard())
  expect mask_path(tab, "white") == "M6 30a24 24 0 1 0 48 0a24 24 0 1 0 -48 0"
  tab.click(role(:button, "T3"))
  expect text_of(tab, "#level") == "Protected at a height of 5.0 m"
  expect mask_path(tab, "black").contains("M39 30a15 15 ")
  tab.type("Height of the protected zone", "1")
  expect mask_path(tab, "black").contains("M47 30a7 7 ")
}

// This sphere stands off √(18 × 72) = 36 m, so 9 m from the mast it's 45 − √(45² − 27²) = 9 m up.
test "the zone and the section follow the protection level" {
  tab = open_plan(one_mast_yard())
  tab.click("Level III")
  expect mask_path(tab, "white") == "M-6 30a36 36 0 1 0 72 0a36 36 0 1 0 -72 0"
  tab.type("Distance along the section", "39")
  expect text_of(tab, "#readout b") == "9.0 m"
}

test "the zone's slider goes up to the tallest mast, wherever it was last left" {
  tab = open_plan(yard([mast(1, 30.0, 30.0, 40.0), item(2, 34.0, 30.0, 2.0, 2.0, 30.0)]))
  tab.click(role(:button, "T2"))
  tab.press_in("Height of the protected zone", "left")
  tab.press("right")
  expect text_of(tab, "#level") == "Protected at a height of 30.0 m"
  tab.press("end")
  expect text_of(tab, "#level") == "Protected at a height of 40.0 m"
}

// The sphere rolls 24.99 m from the wire, and its slice has a radius of 20.4 m at 8 m up.
test "the zone runs along a wire" {
  tab = open_plan(one_wire_yard())
  tab.click(role(:button, "T1"))
  expect mask_path(tab, "white").contains("M10 54.99L90 54.99L90 5.01L10 5.01Z")
  expect [" 34.59L", " 25.41L"].all(edge => mask_path(tab, "black").contains(edge))
}
