import test_tabs { css, wait }
import ../rules/yards { one_mast_yard }
import ../steps { open_plan, text_of }

with test_tabs

test "the probe says how low the sphere comes, and draws it resting there" {
  tab = open_plan(one_mast_yard())
  tab.type("Distance along the section", "39")
  expect text_of(tab, "#readout")
    == "At 39.0 m the sphere comes down to 5.0 m, resting on M1 and the ground."
  (under, globe) =
    (tab.bounding_box(css("#section .sheltered")), tab.bounding_box(css("#section .globe")))
  metre = under.width / 100.0
  expect (globe.width / metre).is_near(50.0, 0.3)
    and ((globe.x - under.x) / metre).is_near(29.0, 0.3)
  tab.point_at(css("#section"), under.x - tab.bounding_box(css("#section")).x + 80.0 * metre, 50.0)
  expect tab.has_text(css("#readout"), "comes down to 0.0 m, resting on the ground.")
}

test "the sphere rolls from A to B, and can be stopped on the way" {
  tab = open_plan(one_mast_yard())
  tab.set_frame_rate(4)
  tab.click("Roll the sphere")
  wait(2s)
  tab.click("Stop rolling")
  stopped = text_of(tab, "#readout")
  wait(2s)
  expect text_of(tab, "#readout") == stopped and stopped.contains("resting on M1")
  tab.click("Roll the sphere")
  wait(10s)
  expect tab.has_text(css("#readout"), "At 100.0 m") and tab.is_visible("Roll the sphere")
}
