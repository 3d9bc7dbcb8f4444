import test_tabs { css }
import ../rules/yards { uneven_yard }
import ../steps { open_plan, saved, schedule_rows, text_of, touch }

with test_tabs

test "a tap on a mast, a wire or bare ground finishes a typed height" {
  tab = open_plan(uneven_yard())
  (x, y, panel, field, length) = each(
    (90.0, 30.0, "Lightning mast", "Top height", "15.0"),
    (30.0, 30.0, "Shield wire", "Fixing height", "15.0"),
    (70.0, 50.0, "Site", "West to east", "100.0"),
  )
  touch(tab, 50.0, 30.0)
  tab.type("Top height", "12")
  touch(tab, x, y)
  expect schedule_rows(tab) == ["T1, 12.0 m, −1.3 m, Exposed"]
  expect tab.texts(css(".details h2"))[0] == panel and tab.value(field) == length
}

test "a tap after a height that's out of range says why it wasn't taken" {
  tab = open_plan(uneven_yard())
  touch(tab, 50.0, 30.0)
  tab.type("Top height", "99")
  touch(tab, 90.0, 30.0)
  expect tab.is_visible("Top height: enter 0.0 to 60.0 m, in steps of 0.1 m.")
  expect saved(tab).plan == uneven_yard() and tab.value("Name") == "M2"
}

test "a tap finishes a typed sag, as one step to undo" {
  tab = open_plan(uneven_yard())
  touch(tab, 30.0, 30.0)
  tab.type("Sag", "4")
  touch(tab, 70.0, 50.0)
  expect saved(tab).plan.wires[0].sag == 4.0
  expect schedule_rows(tab) == ["T1, 8.0 m, +0.7 m, Protected"]
  tab.tap("Undo")
  expect saved(tab).plan == uneven_yard() and tab.is_disabled("Undo")
}
