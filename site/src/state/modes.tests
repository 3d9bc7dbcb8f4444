import test_tabs { css, role }
import ../rules/yards { mast, wide_yard, yard }
import ../steps { open_plan, pick, text_of }

with test_tabs

test "stringing is called off by Escape, by selecting something or by drawing a line" {
  tab = open_plan(wide_yard())
  tab.click("String a wire")
  pick(tab, 10.0, 30.0)
  match each(1, 2, 3) {
    1 => tab.press("escape")
    2 => tab.click(role(:button, "T1"))
    else => tab.click("Draw a line")
  }

  pick(tab, 90.0, 30.0)
  expect tab.count(css("#picker")) == 0 and tab.is_disabled("Undo")
}

test "a mast that's picked and then taken away by Undo has to be picked again" {
  tab = open_plan(wide_yard())
  tab.click("Add a mast")
  tab.click("String a wire")
  tab.click(role(:button, "M3"))
  tab.click("Undo")
  expect text_of(tab, ".prompt") == "Pick the wire's first mast."
}

test "a wire needs two masts on the site" {
  tab = open_plan(yard([mast(1, 10.0, 30.0, 15.0)]))
  tab.click("String a wire")
  expect tab.is_visible("A wire needs two masts, so add them first.")
}
