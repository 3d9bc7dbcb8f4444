import test_tabs { BrowserTab, css, wait }
import ../rules/metres { Metres }
import ../rules/yards { one_mast_yard, uneven_yard }
import ../steps { enter, open_plan, pick, saved, schedule_rows, text_of, touch }

with test_tabs

test "a tap on a mast, a wire or bare ground finishes a typed height" {
  tab = open_plan(uneven_yard())
  (x, y, panel, field, length) = each(
    (90.0, 30.0, "Lightning mast", "Top height", "15.0"),
    (30.0, 30.0, "Shield wire", "Fixing height", "15.0"),
    (70.0, 50.0, "Site", "West to east", "100.0"),
  )
  touch(tab, 50.0, 30.0)
  tab.type("Top height", "12")
  touch(tab, x, y)
  expect schedule_rows(tab) == ["T1, 12.0 m, −1.3 m, Exposed"]
  expect tab.texts(css(".details h2"))[0] == panel and tab.value(field) == length
}

test "a tap after a height that's out of range says why it wasn't taken" {
  tab = open_plan(uneven_yard())
  touch(tab, 50.0, 30.0)
  tab.type("Top height", "99")
  touch(tab, 90.0, 30.0)
  expect tab.is_visible("Top height: enter 0.0 to 60.0 m, in steps of 0.1 m.")
  expect saved(tab).plan == uneven_yard() and tab.value("Name") == "M2"
}

test "a tap finishes a typed sag, as one step to undo" {
  tab = open_plan(uneven_yard())
  touch(tab, 30.0, 30.0)
  tab.type("Sag", "4")
  touch(tab, 70.0, 50.0)
  expect saved(tab).plan.wires[0].sag == 4.0
  expect schedule_rows(tab) == ["T1, 8.0 m, +0.7 m, Protected"]
  tab.tap("Undo")
  expect saved(tab).plan == uneven_yard() and tab.is_disabled("Undo")
}

// T1, M2, W1 and bare ground, which between them open every panel that has a field.
const places = [(50.0, 30.0), (90.0, 30.0), (30.0, 30.0), (70.0, 50.0)]

// They're read from the page, so a field that's added later is tried too.
fn fields_in(tab: BrowserTab, selector: Str) -> List<Text> {
  labels = tab.texts(css(selector)).map(it => Text(it.strip_suffix(" m") else it))
  expect not labels.is_empty()
  labels
}

// Something that the field would take, and doesn't hold already.
fn another_entry(tab: BrowserTab, field: Str) -> Text {
  length = Metres.read(tab.value(field)) else return "Renamed"
  "{(length - 0.1).abs()}"
}

test "in every field, a tap on the plan does with an entry what Enter does" {
  set_time_limit(120s)
  tab = open_plan(uneven_yard())
  at = each(0..places.size)
  (own, other) = (places[at], places[(at + 1) % places.size])
  pick(tab, own.0, own.1)
  for field in fields_in(tab, "label:has(input)") {
    typed = another_entry(tab, field)
    enter(tab, field, typed)
    entered = saved(tab)
    tab.click("Undo")
    expect saved(tab) != entered
    tab.type(field, typed)
    touch(tab, other.0, other.1)
    expect saved(tab) == entered
    tab.click("Undo")
    pick(tab, own.0, own.1)
  }
}

test "wherever a mouse finishes an entry, a finger does too, whether it taps or drags" {
  set_time_limit(120s)
  (angle, selector, slide) = each(
    ("3D", "#model", 0.0),
    ("3D", "#model", 60.0),
    ("Plan", "#plan", 0.0),
    ("Plan", "#plan", 60.0),
    ("Plan", "#section", 0.0),
    ("Plan", "#section", 60.0),
    ("Plan", "#level + input", 60.0),
    ("Plan", "main [role=separator]", 60.0),
    ("Plan", "main button.primary", 0.0),
    ("Plan", "#verdict", 0.0),
    ("Plan", "[aria-label=Deselect]", 0.0),
    ("Plan", "[aria-label='Sphere radius']", 0.0),
  )
  tab = open_plan(uneven_yard())
  tab.click(angle)
  for (is_finger, height) in [(false, "11.0"), (true, "12.0")] {
    tab.click(css(".schedule .row-link"))
    tab.type("Top height", height)
    target = css(selector)
    y = tab.bounding_box(target).height / 2.0
    if is_finger {
      tab.finger_down(target, 10.0, y)
      if slide > 0.0 { tab.finger_move(target, 10.0 + slide, y) }
      tab.finger_up()
    } else {
      tab.point_at(target, 10.0, y)
      tab.pointer_down()
      tab.point_at(target, 10.0 + slide, y)
      tab.pointer_up()
    }

    expect "{saved(tab).plan.equipment()[0].height}" == height
  }
}

test "a tap in the field that's being typed in leaves the entry open" {
  tab = open_plan(uneven_yard())
  touch(tab, 50.0, 30.0)
  tab.type("Top height", "1")
  tab.tap("Top height")
  expect tab.value("Top height") == "1" and tab.is_disabled("Undo")
}

test "a decimal comma means what a point does, whatever the browser's language" {
  tab = open_plan(uneven_yard(), language: each("en-US", "en-ZA", "de"))
  pick(tab, 50.0, 30.0)
  enter(tab, "Top height", "12,5")
  expect schedule_rows(tab) == ["T1, 12.5 m, −1.8 m, Exposed"] and tab.value("Top height") == "12.5"
  enter(tab, "Top height", "12")
  pick(tab, 90.0, 30.0)
  enter(tab, "Top height", "5,5")
  expect saved(tab).plan.supports().map(it => it.height()) == [20.0, 5.5, 5.5]
  expect schedule_rows(tab) == ["T1, 12.0 m, −9.2 m, Exposed"]
  enter(tab, "Sampling distance", "0,2")
  expect text_of(tab, "#tally") == "0 of 1 protected · sampled every 0.2 m"
}

test "what isn't one length is refused with a message, and the up key still steps the field" {
  tab = open_plan(uneven_yard())
  pick(tab, 50.0, 30.0)
  enter(tab, "Top height", each("5,55", "1,2.3", "5 5"))
  expect tab.is_visible("Top height: enter 0.0 to 60.0 m, in steps of 0.1 m.")
  expect tab.value("Top height") == "8.0" and tab.is_disabled("Undo")
  tab.press("up")
  expect tab.value("Top height") == "8.1"
  expect schedule_rows(tab) == ["T1, 8.1 m, +2.6 m, Protected"]
}

// A slow model of what a person means by some digits, marks and spaces, a key at a time.
fn meant_by(typed: Str) -> Metres? {
  var tenths = 0, has_digit = false
  var decimals: Int? = none
  for key in typed.trim().chars {
    if key is ',' | '.' and decimals is none {
      decimals = 0
      continue
    }

    digit = try key.to_digit(10)
    has_digit = true
    match decimals {
      none => tenths = 10 * (tenths + digit)
      some(0) => tenths += digit
      else => if digit != 0 { return none }
    }

    decimals = decimals.map(it => it + 1)
  }

  if has_digit { Metres.units(tenths) } else { none }
}

test "any few keys are taken as they're written, or else refused with a message" {
  set_time_limit(120s)
  tab = open_plan(uneven_yard())
  pick(tab, 50.0, 30.0)
  keys = ["5", ",", ".", " ", "x"]
  first = keys[each(0..keys.size)]
  pairs = keys.map(key => "{first}{key}")
  for typed in [Text(first)] + pairs + pairs.flat_map(pair => keys.map(key => "{pair}{key}")) {
    before = saved(tab).plan.equipment()[0].height
    enter(tab, "Top height", typed)
    after = (saved(tab).plan.equipment()[0].height, tab.count(css(".toast")))
    if meant_by(typed) is some(meant) and meant <= 60.0 {
      expect (typed, after) == (typed, (meant, 0))
    } else {
      expect (typed, after) == (typed, (before, 1))
      wait(6s)
    }
  }
}

test "every field for a length takes a comma, and steps by 0.1 m with the up and down keys" {
  set_time_limit(120s)
  tab = open_plan(uneven_yard())
  (x, y) = places[each(0..places.size)]
  pick(tab, x, y)
  for field in fields_in(tab, "label:has(.input)") {
    (before, held, typed) = (saved(tab), tab.value(field), another_entry(tab, field))
    enter(tab, field, typed.replace(".", ","))
    expect tab.value(field) == typed and saved(tab) != before
    tab.press(if held == "0.0" { "down" } else { "up" })
    expect tab.value(field) == held and saved(tab).plan == before.plan
  }
}

test "the up and down keys step from what's been typed, and stop at the field's limits" {
  tab = open_plan(uneven_yard())
  pick(tab, 50.0, 30.0)
  tab.type("Top height", "12,5")
  tab.press("shift+down")
  expect tab.value("Top height") == "12.4" and saved(tab).plan.equipment()[0].height == 12.4

  // That's what the field held when the typing began, so the browser might see no change.
  enter(tab, "Top height", "8.0")
  expect saved(tab).plan == uneven_yard()
  tab.type("Top height", "8,1")
  tab.press("down")
  expect tab.value("Top height") == "8.0" and tab.is_focused("Top height")
  (typed, key) = each(("60", "up"), ("0", "down"), ("5 5", "up"))
  tab.type("Top height", typed)
  tab.press(key)
  expect tab.is_visible("Top height: enter 0.0 to 60.0 m, in steps of 0.1 m.")
  expect tab.value("Top height") == "8.0" and saved(tab).plan == uneven_yard()
}

test "an entry that's left unfinished goes to its own piece, and not to the next one selected" {
  tab = open_plan(one_mast_yard())
  pick(tab, 37.0, 35.0)
  tab.type("Top height", "4")
  pick(tab, 27.0, 28.0)
  expect tab.value("Name") == "T2" and tab.value("Top height") == "5.0"
  expect schedule_rows(tab).has("T3, 4.0 m, +0.2 m, Protected")
}
