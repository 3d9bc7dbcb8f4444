import test_tabs { BrowserTab, css, open_tab, role }
import ../rules/findings { assess }
import ../rules/metres { Metres }
import ../rules/pieces { Height, Piece }
import ../rules/plans { Plan }
import ../rules/supports { Support }
import ../rules/wires { Wire }
import ../rules/yards { high_wire_yard, item, mast, one_wire_yard, strung, uneven_yard, yard }
import ../steps { enter, hold, open_plan, pick, point, saved, schedule_rows, string_wire, text_of }

with test_tabs

// The far corners of T2 and T3 are 9.5 m and 5 m from M1, so √(h(50 − h)) has to exceed 24.5 m and
// 20 m. That takes 20.03 m and a little over 10 m.
test "a mast lists the least increase for each item, and names those that it can't reach" {
  tab = open_plan(yard([
    mast(1, 30.0, 30.0, 8.0), item(2, 36.6, 34.7, 2.0, 2.0, 5.0),
    item(3, 27.0, 30.0, 2.0, 6.0, 5.0), item(4, 90.0, 30.0, 2.0, 2.0, 3.0),
  ]))
  tab.click(role(:button, "M1"))
  expect tab.texts(css("#advice li b, #advice li small"))
    == ["T3", "+2.1 m, to 10.1 m", "T2", "+12.1 m, to 20.1 m"]
  expect text_of(tab, ".answer strong") == "+12.1 m"
  expect tab.has_text(css(".answer"), "cover 2 of the 3 exposed items.")
  expect tab.has_text(css("#advice .alert"), "Raising M1 as far as 60.0 m wouldn't cover T4.")
  tab.double_click("Raise M1 to cover T3")
  expect tab.value("Top height") == "10.1" and text_of(tab, "#plan .warns .name") == "T2 | T4"
  tab.click("Raise M1 to cover T2")
  expect tab.value("Top height") == "20.1" and text_of(tab, "#plan .warns .name") == "T4"
  tab.click(role(:button, "T4"))
  expect tab.has_text(css("#advice"), "Raising any one mast as far as 60.0 m wouldn't cover it.")
}

test "an exposed item lists the masts that could cover it, and raising one does" {
  tab = open_tab("/")
  tab.click(role(:button, "T2"))
  expect text_of(tab, "#advice li b") == "M7 | M6"
  tab.click("Raise M7 to cover T2")
  expect text_of(tab, "#verdict") == "Everything is protected"
  expect tab.is_visible("Nothing is exposed, so M7 is tall enough.")
}

// The far corner of T2 is 9.5 m from M1. Once M1 is 7.5 m further east it's 6.01 m away, and
// √(h(50 − h)) has to exceed 21.01 m. That takes 11.45 m.
test "the headline follows a dragged mast, and is just enough to protect everything" {
  tab = open_plan(yard([mast(1, 30.0, 30.0, 8.0), item(2, 36.6, 34.7, 2.0, 2.0, 5.0)]))
  hold(tab, 30.0, 30.0)
  expect text_of(tab, ".answer strong") == "+12.1 m"
  point(tab, 37.5, 30.0)
  expect text_of(tab, ".answer") == "+3.5 m is the least that lets M1 cover all that's exposed."
  tab.pointer_up()
  enter(tab, "Top height", "11.4")
  expect text_of(tab, "#verdict") == "1 item is exposed"
  enter(tab, "Top height", "11.5")
  expect text_of(tab, "#verdict") == "Everything is protected"
}

fn choices(tab: BrowserTab) -> List<Text> { tab.texts(css("#advice li b, #advice li small")) }

test "a wire is offered where no mast will do, and one step raises it with both its masts" {
  tab = open_plan(one_wire_yard(top: 12.0))
  expect schedule_rows(tab) == ["T1, 12.0 m, −1.3 m, Exposed"]
  pick(tab, 10.0, 30.0)
  expect tab.has_text(css("#advice .alert"), "Raising M1 as far as 60.0 m wouldn't cover T1.")
  pick(tab, 30.0, 30.0)
  expect choices(tab) == ["T1", "+1.7 m, to 16.7 m", "M1 and M2 go up to 16.7 m too."]
  expect text_of(tab, ".answer") == "+1.7 m is the least that lets W1 cover all that's exposed."
  tab.click(role(:button, "T1"))
  expect choices(tab) == ["W1", "+1.7 m, to 16.7 m", "M1 and M2 go up to 16.7 m too."]
  tab.click("Raise W1 to cover T1")
  expect tab.value("Fixing height") == "16.7" and tab.value("Sag") == "1.6"
  expect saved(tab).plan.masts().map(it => it.height) == [16.7, 16.7]
  expect schedule_rows(tab) == ["T1, 12.0 m, +0.0 m, Protected"]
  tab.click("Undo")
  expect saved(tab).plan == one_wire_yard(top: 12.0) and tab.is_disabled("Undo")
}

test "a mast's advice counts the wire at its top, and one step raises both" {
  tab = open_plan(uneven_yard(top: 12.0))
  expect schedule_rows(tab) == ["T1, 12.0 m, −1.3 m, Exposed"]
  pick(tab, 90.0, 30.0)
  expect choices(tab) == ["T1", "+1.7 m, to 16.7 m", "W1 goes up to 16.7 m too."]
  expect text_of(tab, ".answer") == "+1.7 m is the least that lets M2 cover all that's exposed."
  tab.click(role(:button, "T1"))
  expect choices(tab) == [
    "M2", "+1.7 m, to 16.7 m", "W1 goes up to 16.7 m too.",
    "W1", "+1.7 m, to 16.7 m", "M2 goes up to 16.7 m too.",
  ]
  tab.click("Raise M2 to cover T1")
  expect saved(tab).plan.supports().map(it => it.height()) == [20.0, 16.7, 16.7]
  expect schedule_rows(tab) == ["T1, 12.0 m, +0.0 m, Protected"]
  tab.click("Undo")
  expect saved(tab).plan == uneven_yard(top: 12.0) and tab.is_disabled("Undo")
}

// W2 is stopped by M5, and W4 can't go up at all.
test "a mast's advice names each wire that would go up, with its own new height" {
  var plan = uneven_yard(top: 12.0)
  plan.put(mast(5, 90.0, 55.0, 16.0))
  plan.put(mast(6, 90.0, 5.0, 18.0))
  plan.put(mast(7, 98.0, 30.0, 15.0))
  tab = open_plan(strung(plan, [(2, 5), (6, 2), (2, 7)]))
  pick(tab, 90.0, 30.0)
  expect choices(tab)
    == ["T1", "+1.7 m, to 16.7 m", "W1 and W3 go up to 16.7 m too.", "W2 goes up to 16.0 m too."]
  tab.click("Raise M2 to cover T1")
  expect saved(tab).plan.wires.map(it => it.height) == [16.7, 16.0, 16.7, 15.0]
}

test "a wire that's fixed at the radius, or above it, offers no increase" {
  var plan = one_wire_yard(top: 12.0)
  plan.raise(:wire(copy plan.wires[0]), 25.0)
  plan.radius = 20.0
  (height, margin) = each((20.0, "−0.9 m"), (25.0, "none"))
  tab = open_plan(plan)
  pick(tab, 30.0, 30.0)
  enter(tab, "Fixing height", height.to_fixed(1))
  expect schedule_rows(tab) == ["T1, 12.0 m, {margin}, Exposed"] and choices(tab).is_empty()
  expect tab.has_text(css("#advice .alert"), "Raising W1 wouldn't cover T1.")
}

test "a wire that's too high is offered at the radius, in its own panel and the item's" {
  tab = open_plan(high_wire_yard())
  offer = "Fixing W1 at 20.0 m, with its sag kept, would cover T1."
  tab.click(role(:button, "T1"))
  expect text_of(tab, "#advice p") == offer
  pick(tab, 10.0, 30.0)
  expect text_of(tab, "#advice p")
    == "Raising M1 as far as 60.0 m wouldn't cover T1. Try another mast, or move this one."
  pick(tab, 30.0, 30.0)
  expect text_of(tab, "#advice p") == offer and tab.count(css("#advice button")) == 0
  enter(tab, "Fixing height", "20")
  expect schedule_rows(tab) == ["T1, 8.0 m, +3.1 m, Protected"]
}

test "a wire that's too high isn't offered if it wouldn't be enough at the radius" {
  tab = open_plan(high_wire_yard(top: 12.0))
  tab.click(role(:button, "T1"))
  expect text_of(tab, "#advice p")
    == "Raising any one mast as far as 60.0 m wouldn't cover it. Nor would raising a wire. "
      + "Move a mast closer, add one, or string a wire."
  pick(tab, 30.0, 30.0)
  expect text_of(tab, "#advice p") == "Raising W1 wouldn't cover T1. Try another wire, or a mast."
  enter(tab, "Fixing height", "20")
  expect schedule_rows(tab) == ["T1, 12.0 m, −0.9 m, Exposed"]
}

// Whether the only item passes once this is typed as the mast's or the wire's height.
fn is_covered_at(take plan: Plan, support: Support, height: Height) -> Bool {
  match support {
    :mast(mast) => plan.put(Piece { ..mast, height }) catch _ { return false }
    :wire(wire) => plan.put_wire(Wire { ..wire, height }) catch _ { return false }
  }

  assess(plan)[0].is_protected()
}

// The first and last yards are covered by a lower mast or wire, and the second by nothing. In the
// last, it takes both of M1's wires, so only lowering M1 will do.
fn yards_with_high_wires() -> List<Plan> {
  var forked = high_wire_yard(top: 13.0)
  forked.put(mast(2, 90.0, 20.0, 25.0))
  forked.put(mast(5, 90.0, 40.0, 25.0))
  forked.radius = 30.0
  forked = strung(forked, [(1, 5)])
  forked.radius = 20.0
  [high_wire_yard(), high_wire_yard(top: 12.0), forked]
}

test "no panel rules out a height that covers the item when it's typed, or offers one that doesn't" {
  set_time_limit(120s)
  which = each(0, 1, 2)
  plan = copy yards_with_high_wires()[which]
  tab = open_plan(plan)
  tab.click(role(:button, "T1"))
  for_item = text_of(tab, "#advice p")
  var helpful = List<Text>()
  for support in plan.supports() {
    tab.press("escape")
    tab.click(css(".details button", text: support.name()))
    covering = List
      .filled_by(61, i => Height(Metres.units(10 * i)))
      .filter(it => is_covered_at(plan, support, it))
    if not covering.is_empty() { helpful.push(support.name()) }
    for said in [text_of(tab, "#advice p"), for_item] {
      for sentence in said.split_text(". ") {
        is_denial = ["No ", "Nor ", "n't ", " not "].any(it => sentence.contains(it))
        expect not is_denial or covering.is_empty() or sentence.lower_ascii().contains("raising")
      }

      expect said.contains("Fixing {support.name()} at 20.0 m")
        == (support is :wire(_) and covering.has(20.0))
    }

    expect covering.all(it => it < support.height())
  }

  expect helpful.join(" ") == ["M1 M2 W1", "", "M1"][which]
}

test "in the example, one wire and its advice leave nothing exposed" {
  tab = open_tab("/")
  expect tab.count(css("#plan .wire")) == 0
  string_wire(tab, "M6", "M7")
  expect tab.value("Fixing height") == "14.0" and tab.value("Sag") == "1.2"
  expect schedule_rows(tab).filter(it => it.contains("Exposed"))
    == ["Control room, 4.0 m, −0.6 m, Exposed"]
  expect choices(tab) == ["Control room", "+1.4 m, to 15.4 m", "M7 goes up to 15.4 m too."]
  tab.click(role(:button, "Control room"))
  expect text_of(tab, "#advice li b") == "M7 | W1"
  tab.click("Raise W1 to cover Control room")
  expect saved(tab).plan.masts()[5..].map(it => it.height) == [24.0, 15.4]
  expect text_of(tab, "#verdict") == "Everything is protected"
}

// The items are too high to cover. T4 is long, so its centre is far from M1 but its end is near.
test "advice names the five nearest items that it can't cover, and counts the rest" {
  tab = open_plan(
    strung(
      yard([
        mast(1, 10.0, 10.0, 8.0), mast(2, 90.0, 10.0, 8.0), item(3, 90.0, 14.0, 2.0, 2.0, 60.0),
        item(4, 55.0, 30.0, 80.0, 2.0, 60.0), item(5, 50.0, 10.0, 2.0, 18.0, 60.0),
        item(6, 10.0, 50.0, 2.0, 2.0, 60.0), item(7, 10.0, 20.0, 2.0, 2.0, 60.0),
        item(8, 70.0, 55.0, 2.0, 2.0, 60.0), item(9, 35.0, 15.0, 2.0, 2.0, 60.0),
      ]),
      [(1, 2)],
    )
  )
  tab.click(role(:button, "M1"))
  expect tab.has_text(css("#advice .alert"), "cover T7, T4, T9, T5, T6 or 2 others.")
  pick(tab, 25.0, 10.0)
  expect tab.has_text(css("#advice .alert"), "cover T5, T3, T9, T7, T4 or 2 others.")
}

test "on a first visit, M7's advice covers both exposed items with one Raise" {
  tab = open_tab("/")
  expect schedule_rows(tab).filter(it => it.contains("Exposed"))
    == ["T2, 6.5 m, −1.9 m, Exposed", "Control room, 4.0 m, −0.6 m, Exposed"]
  expect text_of(tab, ".answer") == "+5.4 m is the least that lets M7 cover all that's exposed."
  expect choices(tab) == ["Control room", "+1.4 m, to 15.4 m", "T2", "+5.4 m, to 19.4 m"]
  tab.click("Raise M7 to cover T2")
  expect tab.value("Name") == "M7" and tab.value("Top height") == "19.4"
  expect text_of(tab, "#tally") == "15 of 15 protected · sampled every 0.5 m"
}

test "an item is offered a lower wire and then a taller mast, whose Raise leaves the wire alone" {
  var plan = high_wire_yard(top: 4.0)
  plan.put(Piece { ..mast(5, 50.0, 35.0, 10.0), name: "M3" })
  tab = open_plan(plan)
  tab.click(role(:button, "T1"))
  expect tab.texts(css("#advice p, #advice li b, #advice li small"))
    == ["Fixing W1 at 20.0 m, with its sag kept, would cover T1.", "M3", "+4.7 m, to 14.7 m"]
  tab.click("Raise M3 to cover T1")
  expect schedule_rows(tab) == ["T1, 4.0 m, +0.0 m, Protected"]
  expect saved(tab).plan.wires.map(it => it.height) == [25.0]
}
