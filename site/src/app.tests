import json
import test_tabs { css, open_tab }
import ./rules/projects

with test_tabs

test "a first visit shows the example, with its two exposed items shaded" {
  tab = open_tab("/")
  expect tab.texts(css("#verdict")) == ["2 items are exposed"]
  expect tab.texts(css("#tally")) == ["13 of 15 protected · sampled every 0.5 m"]
  expect tab.count(css("#plan .equipment")) == 15
  expect tab.count(css("#plan .shading")) == 2
  expect tab.texts(css("#plan .warns .name")) == ["T2", "Control room"]
}

test "a change can be undone and redone, and outlasts a reload" {
  tab = open_tab("/")
  tab.click("Level I")
  tab.click("Level I")
  tab.click("Undo")
  expect tab.value("Sphere radius") == "45.0" and tab.is_disabled("Undo")
  tab.click("Redo")
  tab.reload()
  expect tab.value("Sphere radius") == "20.0"
}

// A test can't kill its browser, so this looks in the one area that Stet puts back after a crash.
test "a change is kept where it outlasts a browser that's killed" {
  tab = open_tab("/")
  tab.click("Level I")
  expect (tab.stored(:unsent, "project") else "").contains(`"radius":20.0`)
}

test "a plan that an earlier version saved is still opened, and can be changed" {
  tab = open_tab("/")
  tab.store(:local, "project", json.encode(projects.empty()))
  tab.reload()
  expect tab.value("Sphere radius") == "30.0"
  tab.click("Level I")
  tab.reload()
  expect tab.texts(css("header p")) == ["New substation"] and tab.value("Sphere radius") == "20.0"
}

test "two tabs share the plan, and neither can undo the other's work" {
  (first, second) = (open_tab("/"), open_tab("/"))
  first.click("Level I")
  second.click("Level IV")
  expect first.value("Sphere radius") == "60.0" and first.is_disabled("Undo")
}

test "the plan can still be changed when the browser's storage is full" {
  tab = open_tab("/")
  tab.set_storage_full(true)
  tab.click("Level I")
  expect tab.value("Sphere radius") == "20.0"
}

test "the first screen already says how much taller a mast has to be, and offers help" {
  tab = open_tab("/")
  expect tab.has_text(css(".answer"), "lets M7 cover all that's exposed")
  tab.click("Help")
  expect tab.is_visible("Duplicate it")
  tab.press("escape")
  expect not tab.is_visible("Duplicate it") and tab.value("Name") == "M7"
}

test "the page fits a phone and a tablet" {
  tab = open_tab("/")
  for width in [360, 820] {
    tab.resize(width, 800)
    expect not tab.overflows_horizontally(css("html"))
    expect not tab.overflows_horizontally(css(".schedule"))
  }
}

test "nothing panics under random use" {
  set_time_limit(120s)
  open_tab("/").run_random_steps(80)
}

test "a saved plan that's damaged is reported" {
  tab = open_tab("/")
  tab.store(each(:unsent, :local), "project", "[")
  tab.reload()
  expect tab.is_visible("The saved plan couldn't be read, so this is the example.")
}
