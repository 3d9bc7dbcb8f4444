import test_tabs { BrowserTab, css, open_tab, role }
import ../rules/pieces { Piece }
import ../rules/yards { mast, one_wire_yard, two_wire_yard, wide_yard }
import ../steps { enter, open_plan, pick, saved, schedule_rows, string_wire, text_of }

with test_tabs

fn figures(tab: BrowserTab) -> List<Text> {
  [tab.value("Name"), text_of(tab, "#span b"), tab.value("Fixing height"), tab.value("Sag")]
}

test "a wire is strung by pointing at two masts, protects what's under it, and is saved" {
  tab = open_plan(wide_yard())
  expect schedule_rows(tab) == ["T1, 8.0 m, none, Exposed"]
  tab.click("String a wire")
  pick(tab, 50.0, 30.0)
  expect text_of(tab, ".prompt") == "Pick the wire's first mast."
  pick(tab, 10.0, 30.0)
  expect text_of(tab, ".prompt") == "Pick the mast to join to M1."
  pick(tab, 90.0, 30.0)
  expect figures(tab) == ["W1", "80.0 m", "15.0", "1.6"] and tab.count(css("#plan .wire")) == 1
  expect schedule_rows(tab) == ["T1, 8.0 m, +2.7 m, Protected"] and tab.count(css(".prompt")) == 0
  enter(tab, "Sag", "0")
  tab.reload()
  expect schedule_rows(tab) == ["T1, 8.0 m, +3.9 m, Protected"]
  pick(tab, 30.0, 30.2)
  expect figures(tab) == ["W1", "80.0 m", "15.0", "0.0"]
}

test "a wire is strung, lowered, renamed and deleted without a pointer" {
  tab = open_plan(wide_yard())
  if each(true, false) { tab.press("w") } else { tab.press_in("String a wire", "enter") }
  for key in ["enter", "tab", "enter", "[", "[", "]", "d", "r"] { tab.press(key) }
  expect figures(tab) == ["W1", "80.0 m", "14.9", "1.6"]
  enter(tab, "Name", "Earth wire")
  expect saved(tab).plan.wires.map(it => it.name) == ["Earth wire"]
  tab.press_in("Site plan", "delete")
  expect saved(tab).plan == wide_yard()
}

test "a wire that's fixed above the radius is warned of, in its panel, on the plan and by the verdict" {
  var plan = wide_yard()
  for piece in plan.masts() { plan.put(Piece { ..piece, height: 25.0 }) }
  tab = open_plan(plan)
  string_wire(tab, "M1", "M2")
  expect figures(tab) == ["W1", "80.0 m", "25.0", "1.6"]
  expect schedule_rows(tab) == ["T1, 8.0 m, +9.4 m, Protected"]
  tab.click("Level I")
  warning = "W1 counts for nothing, since it's fixed higher than the sphere's radius of 20.0 m."
  for height in ["25.0", "20.1"] {
    enter(tab, "Fixing height", height)
    expect text_of(tab, ".verdict .alert") == warning and tab.has_text(css("#wire .alert"), warning)
    expect text_of(tab, "#plan text.ignored") == "W1 counts for nothing"
    expect schedule_rows(tab) == ["T1, 8.0 m, none, Exposed"]
  }

  enter(tab, "Fixing height", "20")
  expect not tab.screen().contains("for nothing") and tab.count(css("#plan .ignored")) == 0
  expect schedule_rows(tab) == ["T1, 8.0 m, +3.1 m, Protected"]
}

test "what would break a wire's limits is refused with the reason, and changes nothing" {
  set_time_limit(120s)
  tab = open_plan(one_wire_yard())
  string_wire(tab, "M2", "M1")
  expect tab.is_visible("W1 already joins those masts.")
  string_wire(tab, "M1", "M1")
  expect tab.is_visible("A wire needs two different masts.")
  pick(tab, 30.0, 30.0)
  enter(tab, "Fixing height", "15.1")
  expect tab.is_visible("W1 would be fixed higher than M1.")
  enter(tab, "Sag", "15.1")
  expect tab.is_visible("W1 can't sag by more than its fixing height.")
  expect figures(tab) == ["W1", "80.0 m", "15.0", "1.6"]
  pick(tab, 90.0, 30.0)
  enter(tab, "Top height", "1.5")
  expect tab.value("Top height") == "15.0"
  expect saved(tab).plan == one_wire_yard() and tab.is_disabled("Undo")
}

test "another tab can delete the mast of a wire that's selected, or that's half strung" {
  set_time_limit(120s)
  tab = open_plan(one_wire_yard())
  if each(true, false) {
    pick(tab, 30.0, 30.0)
  } else {
    tab.click("String a wire")
    pick(tab, 90.0, 30.0)
  }

  other = open_tab("/")
  other.click(role(:button, "M2"))
  other.click("Delete")
  expect tab.count(css("#wire, #plan .wire")) == 0
  pick(tab, 10.0, 30.0)
  expect saved(tab).plan.wires.is_empty() and schedule_rows(tab) == ["T1, 8.0 m, none, Exposed"]
}

test "nothing panics under random use, starting from a selected wire" {
  set_time_limit(120s)
  tab = open_plan(two_wire_yard(top: 14.0))
  pick(tab, 30.0, 20.0)
  tab.run_random_steps(60)
}
