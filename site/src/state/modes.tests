import test_tabs { css, role }
import ../rules/yards { mast, uneven_yard, wide_yard, yard }
import ../steps { open_plan, pick, text_of }

with test_tabs

test "stringing is called off by Escape, by selecting something or by drawing a line" {
  tab = open_plan(wide_yard())
  tab.click("String a wire")
  pick(tab, 10.0, 30.0)
  match each(1, 2, 3) {
    1 => tab.press("escape")
    2 => tab.click(role(:button, "T1"))
    else => tab.click("Draw a line")
  }

  pick(tab, 90.0, 30.0)
  expect tab.count(css("#picker")) == 0 and tab.is_disabled("Undo")
}

test "a mast that's picked and then taken away by Undo has to be picked again" {
  tab = open_plan(wide_yard())
  tab.click("Add a mast")
  tab.click("String a wire")
  tab.click(role(:button, "M3"))
  tab.click("Undo")
  expect text_of(tab, ".prompt") == "Pick the wire's first mast."
}

test "a wire needs two masts on the site" {
  tab = open_plan(yard([mast(1, 10.0, 30.0, 15.0)]))
  tab.click("String a wire")
  expect tab.is_visible("A wire needs two masts, so add them first.")
}

test "Escape ends drawing a line before it deselects, and stringing ends that and is ended by 3D" {
  tab = open_plan(uneven_yard())
  tab.click(role(:button, "T1"))
  tab.click("Draw a line")
  expect text_of(tab, ".prompt") == "Drag across the plan, from A to B."
  tab.press("escape")
  expect tab.count(css(".prompt")) == 0 and tab.value("Name") == "T1"
  tab.press("escape")
  expect tab.count(css("#plan .selection")) == 0

  tab.click("Draw a line")
  tab.click("String a wire")
  expect text_of(tab, ".prompt") == "Pick the wire's first mast."
  pick(tab, 10.0, 30.0)
  expect text_of(tab, ".prompt") == "Pick the mast to join to M1."
  tab.click("3D")
  expect tab.is_visible(css("#model")) and tab.count(css("#picker")) == 0
  tab.click("String a wire")
  expect tab.is_visible(css("#plan")) and text_of(tab, ".prompt") == "Pick the wire's first mast."
  expect tab.is_disabled("Undo")
}

test "opening another plan deselects and ends stringing, but a line can still be drawn" {
  tab = open_plan(uneven_yard())
  tab.click(role(:button, "T1"))
  (button, prompt) =
    each(("String a wire", ""), ("Draw a line", "Drag across the plan, from A to B."))
  tab.click(button)
  for step in ["File", "Load the example", "Replace"] { tab.click(step) }
  expect text_of(tab, ".prompt") == prompt and tab.is_visible("Site name")
}
