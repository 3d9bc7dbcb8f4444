import test_tabs { BrowserTab, css, role }
import ../rules/metres { Metres }
import ../rules/pieces { Piece }
import ../rules/plans { Plan }
import ../rules/wires { Wire }
import ../rules/yards {
  coarsely_sampled_yard, item, mast, one_wire_yard, sagging, strung, two_wire_yard, wide_yard, yard,
}
import ../steps {
  enter, hold, let_go, open_plan, pick, pixel_of, point, saved, saved_place, schedule_rows,
  string_wire, text_of, touch,
}

with test_tabs

test "an empty yard says so" {
  tab = open_plan(yard([]))
  expect text_of(tab, "#verdict") == "No equipment yet"
  expect tab.is_visible("Equipment will be listed here.")
}

test "a pass that depends on coarse sampling is marked" {
  var plan = coarsely_sampled_yard()
  plan.spacing = 1.0
  tab = open_plan(plan)
  expect schedule_rows(tab) == ["T5, 13.1 m, −0.2 m, Exposed"]
  enter(tab, "Sampling distance", "5")
  expect schedule_rows(tab) == ["T5, 13.1 m, −0.2 m, Protected*"]
  expect text_of(tab, "#verdict") == "Sample more finely"
  expect text_of(tab, "#tally") == "1 of 1 protected · sampled every 5.0 m"
  tab.click(role(:button, "M1"))
  expect tab.has_text(css("#advice"), "Sample more finely first.")
}

// The sphere sags to 13 m at the middle of T5, which is half way between the finest samples.
test "a touch between the finest samples doesn't ask for finer ones" {
  var plan = coarsely_sampled_yard()
  plan.put(item(5, 50.0, 30.0, 5.1, 5.1, 13.0))
  plan.spacing = 0.1
  tab = open_plan(plan)
  tab.click(role(:button, "M1"))
  expect schedule_rows(tab) == ["T5, 13.0 m, −0.1 m, Protected*"]
  expect text_of(tab, "#verdict") == "Touched between samples"
  expect tab.texts(css(".results .alert, #advice p")).all(it => it.contains("Raise or move a mast"))
  expect not tab.screen().contains("finely") and not tab.screen().contains("smaller sampling")
}

const warning =
  "Check the sag. W1 sags less than 1% of its span, so it may protect less than is shown."

test "a stretched wire keeps its sag and its verdicts, but is warned of until it sags 1%" {
  var plan = wide_yard(top: 11.5)
  plan.put(mast(2, 20.0, 30.0, 15.0))
  tab = open_plan(plan)
  string_wire(tab, "M1", "M2")
  expect tab.value("Sag") == "0.2" and tab.count(css(".verdict .alert, #wire .alert")) == 0
  hold(tab, 20.0, 30.0)
  let_go(tab, 90.0, 30.0)
  expect text_of(tab, "#verdict") == "Everything is protected"
  expect text_of(tab, ".verdict .alert") == warning
  pick(tab, 30.0, 30.0)
  expect tab.value("Sag") == "0.2" and schedule_rows(tab) == ["T1, 11.5 m, +0.3 m, Protected"]
  in_panel = "{warning} A new wire here would start with a sag of 1.6 m."
  expect text_of(tab, "#wire .alert") == in_panel
  enter(tab, "Sag", "0.7")
  expect text_of(tab, ".verdict .alert") == warning and text_of(tab, "#wire .alert") == in_panel
  expect schedule_rows(tab) == ["T1, 11.5 m, −0.1 m, Exposed"]
  enter(tab, "Sag", "0.8")
  expect tab.count(css(".verdict .alert, #wire .alert")) == 0
  expect schedule_rows(tab) == ["T1, 11.5 m, −0.2 m, Exposed"]
}

fn named(tab: BrowserTab) -> List<Text> {
  text_of(tab, "#taut")
    .words()
    .list()
    .filter(it => it.starts_with("W"))
    .map(it => it.replace(",", ""))
}

// This goes by the saved plan, in floating point, and shares nothing with the page's own rule.
fn expect_right_warning(tab: BrowserTab, names: [Text]) {
  plan = saved(tab).plan
  taut = plan.wires.filter(wire => {
    (from, to) = plan.ends(wire)
    span = F64(to.x.units - from.x.units).hypot(F64(to.y.units - from.y.units))
    wire.height <= plan.radius and F64(wire.sag.units) / span < 0.01
  })

  expect named(tab) == taut.map(it => it.name) and named(tab) == names
}

test "the headline names just the wires that count and sag under 1%, however that came about" {
  set_time_limit(120s)
  tab = open_plan(sagging(two_wire_yard(), 0.8))
  expect_right_warning(tab, [])

  // A mast is nudged sideways, typed further away, and then dragged back.
  pick(tab, 90.0, 20.0)
  tab.press("up")
  expect_right_warning(tab, ["W1"])
  pick(tab, 90.0, 40.0)
  enter(tab, "Centre, east", "90.1")
  expect_right_warning(tab, ["W1", "W2"])
  hold(tab, 90.0, 19.5)
  point(tab, 80.0, 20.0)
  expect named(tab) == ["W2"]
  tab.pointer_up()
  expect_right_warning(tab, ["W2"])
  tab.click("Undo")
  expect_right_warning(tab, ["W1", "W2"])

  // The wires stop counting, and then one is brought down with its mast.
  enter(tab, "Sphere radius", "14.9")
  expect_right_warning(tab, [])
  pick(tab, 30.0, 40.0)
  expect tab.value("Name") == "W2" and not text_of(tab, "#wire").contains("1%")
  pick(tab, 10.0, 40.0)
  enter(tab, "Top height", "14.9")
  expect_right_warning(tab, ["W2"])
  tab.reload()
  expect_right_warning(tab, ["W2"])
  pick(tab, 30.0, 40.0)
  enter(tab, "Sag", "0.9")
  expect_right_warning(tab, [])
}

test "every wire that sags too little is named, however many there are" {
  var plan = yard(List.filled_by(8, i => mast(i + 1, Metres.units(100 + 100 * i), 30.0, 15.0)))
  plan = sagging(strung(plan, List.filled_by(7, i => (i + 1, i + 2))), 0.0)
  expect_right_warning(open_plan(plan), ["W1", "W2", "W3", "W4", "W5", "W6", "W7"])
}

// In a narrow window the headline is above the plan.
test "a warning that comes during a drag doesn't move the plan from under the finger" {
  var plan = wide_yard()
  plan.put(mast(2, 20.0, 30.0, 15.0))
  tab = open_plan(strung(plan, [(1, 2)]))
  tab.resize(each(390, 820), 1000)
  (start, end) = (pixel_of(tab, 20.0, 30.0), pixel_of(tab, 90.0, 30.0))
  before = tab.bounding_box(css("#plan"))
  tab.finger_down(css("#plan"), start.0, start.1)
  tab.finger_move(css("#plan"), end.0, end.1)
  expect named(tab) == ["W1"] and tab.bounding_box(css("#plan")) == before
  tab.finger_up()
  expect saved_place(tab, "M2") == "90.0, 30.0" and tab.bounding_box(css("#plan")).y > before.y
}

test "a press that finishes a sag, and so brings a warning, still picks what it was aimed at" {
  tab = open_plan(one_wire_yard())
  tab.resize(820, 1400)
  (x, name) = each((90.0, "M2"), (30.0, "W1"))
  pick(tab, 30.0, 30.0)
  tab.type("Sag", "0.5")
  tab.scroll_by(css("header"), 0.0, -2000.0)
  if each(false, true) { touch(tab, x, 30.0) } else { pick(tab, x, 30.0) }
  expect named(tab) == ["W1"] and tab.value("Name") == name
  expect saved(tab).plan.pieces == one_wire_yard().pieces
}

// At Level I, W1 is at 25 m over T1 and so counts for nothing. W2 is at 15 m over T2, and sags 0.3
// m.
fn yard_with_two_faults() -> Plan {
  var plan = yard([
    mast(1, 10.0, 20.0, 25.0),
    mast(2, 90.0, 20.0, 25.0),
    mast(3, 10.0, 45.0, 15.0),
    mast(4, 90.0, 45.0, 15.0),
    Piece { ..item(5, 50.0, 20.0, 4.0, 4.0, 8.0), name: "T1" },
    Piece { ..item(6, 50.0, 45.0, 4.0, 4.0, 10.5), name: "T2" },
  ])
  plan = strung(plan, [(1, 2), (3, 4)])
  plan.put_wire(Wire { ..plan.wires[1], sag: 0.3 })
  plan.radius = 20.0
  plan.spacing = 0.5
  plan
}

test "a wire that counts for nothing is warned of before a sag, and each has its own advice" {
  tab = open_plan(yard_with_two_faults())
  expect tab.texts(css(".verdict .alert")) == [
    "W1 counts for nothing, since it's fixed higher than the sphere's radius of 20.0 m.",
    "Check the sag. W2 sags less than 1% of its span, so it may protect less than is shown.",
  ]
  expect schedule_rows(tab) == ["T1, 8.0 m, none, Exposed", "T2, 10.5 m, −0.6 m, Exposed"]
  pick(tab, 30.0, 20.0)
  expect tab.texts(css("#advice p")) == [
    "Fixing W1 at 20.0 m, with its sag kept, would cover T1.",
    "Raising W1 wouldn't cover T2. Try another wire, or a mast.",
  ]
  pick(tab, 30.0, 45.0)
  expect tab.texts(css("#advice li b, #advice li small"))
    == ["T2", "+1.4 m, to 16.4 m", "M3 and M4 go up to 16.4 m too."]
}
