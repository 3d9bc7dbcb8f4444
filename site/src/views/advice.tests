import test_tabs { css, open_tab, role }
import ../rules/yards { item, mast, yard }
import ../steps { enter, hold, open_plan, point, text_of }

with test_tabs

// The far corners of T2 and T3 are 9.5 m and 5 m from M1, so √(h(50 − h)) has to exceed 24.5 m and
// 20 m. That takes 20.03 m and a little over 10 m.
test "a mast lists the least increase for each item, and names those that it can't reach" {
  tab = open_plan(yard([
    mast(1, 30.0, 30.0, 8.0), item(2, 36.6, 34.7, 2.0, 2.0, 5.0),
    item(3, 27.0, 30.0, 2.0, 6.0, 5.0), item(4, 90.0, 30.0, 2.0, 2.0, 3.0),
  ]))
  tab.click(role(:button, "M1"))
  expect tab.texts(css("#advice li b, #advice li small"))
    == ["T3", "+2.1 m, to 10.1 m", "T2", "+12.1 m, to 20.1 m"]
  expect text_of(tab, ".answer strong") == "+12.1 m"
  expect tab.has_text(css(".answer"), "cover 2 of the 3 exposed items.")
  expect tab.has_text(css("#advice .alert"), "No height of M1 up to 60.0 m covers T4.")
  tab.double_click("Raise M1 to cover T3")
  expect tab.value("Top height") == "10.1" and text_of(tab, "#plan .warns .name") == "T2 | T4"
  tab.click("Raise M1 to cover T2")
  expect tab.value("Top height") == "20.1" and text_of(tab, "#plan .warns .name") == "T4"
  tab.click(role(:button, "T4"))
  expect tab.has_text(css("#advice"), "No one mast covers it")
}

test "an exposed item lists the masts that could cover it, and raising one does" {
  tab = open_tab("/")
  tab.click(role(:button, "T2"))
  expect text_of(tab, "#advice li b") == "M7 | M6"
  tab.click("Raise M7 to cover T2")
  expect text_of(tab, "#verdict") == "Everything is protected"
  expect tab.is_visible("Nothing is exposed, so M7 is tall enough.")
}

// The far corner of T2 is 9.5 m from M1. Once M1 is 7.5 m further east it's 6.01 m away, and
// √(h(50 − h)) has to exceed 21.01 m. That takes 11.45 m.
test "the headline follows a dragged mast, and is just enough to protect everything" {
  tab = open_plan(yard([mast(1, 30.0, 30.0, 8.0), item(2, 36.6, 34.7, 2.0, 2.0, 5.0)]))
  hold(tab, 30.0, 30.0)
  expect text_of(tab, ".answer strong") == "+12.1 m"
  point(tab, 37.5, 30.0)
  expect text_of(tab, ".answer") == "+3.5 m is the least that lets M1 cover all that's exposed."
  tab.pointer_up()
  enter(tab, "Top height", "11.4")
  expect text_of(tab, "#verdict") == "1 item is exposed"
  enter(tab, "Top height", "11.5")
  expect text_of(tab, "#verdict") == "Everything is protected"
}
