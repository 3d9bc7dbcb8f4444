import test_tabs { css, open_tab }

with test_tabs

test "a first visit shows the example, with its two exposed items shaded" {
  tab = open_tab("/")
  expect tab.texts(css("#verdict")) == ["2 items are exposed"]
  expect tab.texts(css("#tally")) == ["13 of 15 protected, with tops sampled every 0.5 m"]
  expect tab.count(css("#plan .equipment")) == 15
  expect tab.count(css("#plan .shading")) == 2
  expect tab.texts(css("#plan .warns .name")) == ["T2", "Control room"]
}
