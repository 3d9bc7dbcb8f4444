import csv
import test_tabs { BrowserTab, css, role }
import ../rules/yards { one_mast_yard, one_wire_yard, uneven_yard }
import ../steps { open_plan, saved, saved_place, schedule_rows, text_of }

with test_tabs

fn choose(tab: BrowserTab, item: Str) {
  tab.click("File")
  tab.click(item)
}

fn open_text(tab: BrowserTab, text: Str) {
  tab.add_file("yard.json", "application/json", text.bytes)
  tab.type(css("input[type=file]"), "yard.json")
}

test "a downloaded plan opens again as it was" {
  tab = open_plan(one_mast_yard())
  choose(tab, "Download the plan")
  choose(tab, "Start an empty site")
  tab.click("Replace")
  expect text_of(tab, "#verdict") == "No equipment yet"
  open_text(tab, tab.downloads()[0].text())
  expect saved(tab).plan == one_mast_yard()
}

test "a file that isn't a plan changes nothing, and loading the example can be undone" {
  tab = open_plan(one_mast_yard())
  open_text(tab, "[1, 2]")
  expect tab.is_visible("yard.json isn't a valid plan, so nothing was changed.")
  choose(tab, "Load the example")
  tab.click("Replace")
  expect tab.count(css("#plan .equipment")) == 15
  tab.click("Undo")
  expect saved(tab).plan == one_mast_yard() and tab.is_disabled("Undo")
}

test "a replaced plan comes back after 201 nudges, and so do the nudges" {
  set_time_limit(5m)
  tab = open_plan(uneven_yard())
  choose(tab, "Load the example")
  tab.click("Replace")
  tab.click(role(:button, "M7"))
  tab.focus("Site plan")
  for i in 0..201 {
    tab.press(if i % 2 == 0 { "right" } else { "left" })
  }

  for _ in 0..202 { tab.press("ctrl+z") }
  expect saved(tab).plan.name == "Test yard"
  expect saved(tab).plan == uneven_yard() and tab.is_disabled("Undo")
  for _ in 0..202 { tab.press("ctrl+shift+z") }
  expect saved_place(tab, "M7") == "96.5, 53.0" and tab.is_disabled("Redo")
}

test "asking for the example doesn't by itself throw away the only copy of a plan" {
  tab = open_plan(one_mast_yard())
  choose(tab, "Load the example")
  expect tab.is_visible("Replace Test yard?")
  tab.click("Cancel")
  tab.reload()
  expect saved(tab).plan.name == "Test yard"
}

// The menu's items are read from the page, so one that's added later is tried too.
test "no item of the menu, and no file, replaces a plan unless the person agrees" {
  set_time_limit(120s)
  tab = open_plan(one_mast_yard())
  tab.click("File")
  items = tab.texts(css("header [role=menuitem]"))
  expect items.size >= 4
  tab.press("escape")
  open_text(tab, json.encode(example.project()))
  for item in items {
    tab.reload()
    expect saved(tab).plan.pieces.size == 4
    choose(tab, item)
  }

  expect saved(tab).plan == one_mast_yard()
}

test "a line that ends outside the fence is put back, whether it was saved or is in a file" {
  tab = open_plan(one_mast_yard())
  astray = (tab.stored(:unsent, "project") else "").replace(
    `{"x":100.0,"y":30.0}`,
    `{"x":290.0,"y":280.0}`,
  )
  expect astray.contains("290.0")
  choose(tab, "Load the example")
  tab.click("Replace")
  if each(true, false) {
    tab.store(:unsent, "project", astray)
    tab.reload()
  } else {
    open_text(tab, astray)
  }

  expect text_of(tab, "header p") == "Test yard" and text_of(tab, "#section-length") == "100.0 m"
}

test "the spreadsheet has each item once" {
  tab = open_plan(one_mast_yard())
  choose(tab, "Download the verdicts as CSV")
  rows = csv.rows(tab.downloads()[0].text(), ',')
  expect rows[1..].map(cells => cells.join(",")) == [
    "T2,Transformer,5.0,Protected,0,21,3.7,1.0,25.0,",
    "T3,Transformer,5.0,Exposed,3,9,-0.8,1.0,25.0,",
    "T4,Transformer,3.0,Exposed,9,9,,1.0,25.0,",
  ]
}

test "a wire is downloaded with its plan, and has no row in the spreadsheet" {
  tab = open_plan(one_wire_yard())
  choose(tab, "Download the verdicts as CSV")
  expect csv.rows(tab.downloads()[0].text(), ',')[1..].map(cells => cells.join(","))
    == ["T1,Transformer,8.0,Protected,0,81,2.7,0.5,30.0,"]
  choose(tab, "Download the plan")
  choose(tab, "Start an empty site")
  tab.click("Replace")
  open_text(tab, tab.downloads()[1].text())
  expect saved(tab).plan == one_wire_yard()
  expect schedule_rows(tab) == ["T1, 8.0 m, +2.7 m, Protected"]
}

test "a file whose wire has lost a mast, or is too high for one, is refused with the reason" {
  tab = open_plan(one_wire_yard())
  (good, bad, reason) = each(
    ("{json.encode(one_wire_yard().pieces[1])},", "", "One of W1's masts is missing."),
    (`"height":15.0,"sag"`, `"height":15.1,"sag"`, "W1 would be fixed higher than M1."),
  )
  open_text(tab, json.encode(saved(tab)).replace(good, bad))
  expect tab.is_visible("yard.json isn't a valid plan, so nothing was changed. {reason}")
  expect saved(tab).plan == one_wire_yard() and tab.is_disabled("Undo")
}
