import test_tabs { BrowserTab, css }
import ../rules/metres { Metres }
import ../rules/pieces { Piece }
import ../rules/plans { Plan }
import ../rules/yards { item, mast, one_wire_yard, uneven_yard, yard }
import ../steps { enter, hold, let_go, open_plan, pick, saved, schedule_rows, string_wire }

with test_tabs

fn make(tab: BrowserTab, name: Str, height: Str) {
  tab.press_in("Site plan", "escape")
  tab.click(css(".panel button", text: name))
  enter(tab, if name.starts_with("W") { "Fixing height" } else { "Top height" }, height)
}

fn heights(tab: BrowserTab) -> Text {
  saved(tab).plan.supports().map(it => "{it.name()} {it.height()}").join(", ")
}

test "a wire goes up with its mast in one step, by typing or by the keys" {
  tab = open_plan(uneven_yard())
  expect schedule_rows(tab) == ["T1, 8.0 m, +2.7 m, Protected"]
  make(tab, "M2", "18")
  expect schedule_rows(tab) == ["T1, 8.0 m, +5.0 m, Protected"]
  pick(tab, 30.0, 30.0)
  expect tab.value("Fixing height") == "18.0" and tab.value("Sag") == "1.6"
  tab.click("Undo")
  expect saved(tab).plan == uneven_yard() and tab.is_disabled("Undo")
  pick(tab, 90.0, 30.0)
  tab.press("]")
  expect heights(tab) == "M1 20.0, M2 15.1, W1 15.1"
  tab.press("[")
  expect saved(tab).plan == uneven_yard()
}

test "a wire stops at the top of its other mast, and then follows that one" {
  tab = open_plan(uneven_yard())
  make(tab, "M2", "24")
  expect heights(tab) == "M1 20.0, M2 24.0, W1 20.0"
  expect schedule_rows(tab) == ["T1, 8.0 m, +6.4 m, Protected"]
  make(tab, "M2", "19")
  expect tab.is_visible("W1 would be fixed higher than M2.") and tab.value("Top height") == "24.0"
  expect heights(tab) == "M1 20.0, M2 24.0, W1 20.0"
  make(tab, "M1", "22")
  expect heights(tab) == "M1 22.0, M2 24.0, W1 22.0"
}

test "a wire that's below the top stays where it is" {
  tab = open_plan(uneven_yard())
  make(tab, "M1", "22")
  expect heights(tab) == "M1 22.0, M2 15.0, W1 15.0"
  make(tab, "W1", "14")
  make(tab, "M2", "18")
  expect heights(tab) == "M1 22.0, M2 18.0, W1 14.0"
  expect schedule_rows(tab) == ["T1, 8.0 m, +1.9 m, Protected"]
}

test "a wire comes down with its mast, as far as its sag" {
  tab = open_plan(uneven_yard())
  make(tab, "M2", "13")
  expect heights(tab) == "M1 20.0, M2 13.0, W1 13.0"
  expect schedule_rows(tab) == ["T1, 8.0 m, +1.1 m, Protected"]
  before = saved(tab)
  make(tab, "M2", "1.5")
  expect tab.is_visible("W1 can't sag by more than its fixing height.")
  expect saved(tab) == before and tab.value("Top height") == "13.0"
  make(tab, "M2", "1.6")
  expect heights(tab) == "M1 20.0, M2 1.6, W1 1.6"
}

test "each of two wires goes as far as it can, and one Undo puts both back" {
  var plan = uneven_yard()
  plan.put(Piece { ..mast(5, 90.0, 55.0, 16.0), name: "M3" })
  tab = open_plan(plan)
  string_wire(tab, "M2", "M3")
  expect heights(tab) == "M1 20.0, M2 15.0, M3 16.0, W1 15.0, W2 15.0"
  make(tab, "M2", "18")
  expect heights(tab) == "M1 20.0, M2 18.0, M3 16.0, W1 18.0, W2 16.0"
  tab.click("Undo")
  expect heights(tab) == "M1 20.0, M2 15.0, M3 16.0, W1 15.0, W2 15.0"
}

test "a wire follows its mast, isn't copied with it, and is deleted with it in one step" {
  tab = open_plan(one_wire_yard())
  hold(tab, 90.0, 30.0)
  let_go(tab, 90.0, 40.0)
  expect tab.attribute(css("#plan .wire"), "d") == "M10 30L90 40"
  expect schedule_rows(tab) == ["T1, 8.0 m, −2.2 m, Exposed"]
  enter(tab, "Top height", "20")
  before = saved(tab).plan
  expect before.wires == one_wire_yard().wires
  tab.click("Delete")
  expect saved(tab).plan.wires.is_empty() and saved(tab).plan.masts().size == 1
  tab.click("Undo")
  expect saved(tab).plan == before
  pick(tab, 90.0, 40.0)
  tab.click("Duplicate")
  expect saved(tab).plan.masts().size == 3 and saved(tab).plan.wires == before.wires
}

// Two masts and 198 small items, which leave the south of the site open.
fn full_yard() -> Plan {
  items = List.filled_by(198, i => {
    item(i + 3, Metres.units(50 + 40 * (i % 22)), Metres.units(20 + 20 * (i / 22)), 1.0, 1.0, 3.0)
  })

  var plan = yard([mast(1, 10.0, 30.0, 15.0), mast(2, 90.0, 30.0, 15.0)] + items)
  plan.radius = 30.0
  plan.spacing = 0.5
  plan
}

test "a full plan takes no new mast, copy or wire, and says why" {
  set_time_limit(180s)
  tab = open_plan(full_yard())
  pick(tab, 10.0, 30.0)
  step = each("Add a mast", "Duplicate", "String a wire")
  if step == "String a wire" { string_wire(tab, "M1", "M2") } else { tab.click(step) }
  expect tab.is_visible("A plan holds at most 200 pieces.")
  expect saved(tab).plan == full_yard() and tab.is_disabled("Undo")
}
