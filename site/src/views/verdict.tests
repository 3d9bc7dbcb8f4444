import test_tabs { css }
import ../rules/yards { mast, wide_yard }
import ../steps { enter, hold, let_go, open_plan, pick, schedule_rows, string_wire, text_of }

with test_tabs

const warning = "W1 sags less than 1% of its span, so it may protect less than is shown."

test "a stretched wire keeps its sag and its verdicts, but is warned of until it sags 1%" {
  var plan = wide_yard(top: 11.5)
  plan.put(mast(2, 20.0, 30.0, 15.0))
  tab = open_plan(plan)
  string_wire(tab, "M1", "M2")
  expect tab.value("Sag") == "0.2" and tab.count(css(".verdict .alert, #wire .alert")) == 0
  hold(tab, 20.0, 30.0)
  let_go(tab, 90.0, 30.0)
  expect text_of(tab, "#verdict") == "Everything is protected"
  expect text_of(tab, ".verdict .alert") == warning
  pick(tab, 30.0, 30.0)
  expect tab.value("Sag") == "0.2" and schedule_rows(tab) == ["T1, 11.5 m, +0.3 m, Protected"]
  in_panel = "{warning} A new wire here would start with a sag of 1.6 m."
  expect text_of(tab, "#wire .alert") == in_panel
  enter(tab, "Sag", "0.7")
  expect text_of(tab, ".verdict .alert") == warning and text_of(tab, "#wire .alert") == in_panel
  expect schedule_rows(tab) == ["T1, 11.5 m, −0.1 m, Exposed"]
  enter(tab, "Sag", "0.8")
  expect tab.count(css(".verdict .alert, #wire .alert")) == 0
  expect schedule_rows(tab) == ["T1, 11.5 m, −0.2 m, Exposed"]
}
