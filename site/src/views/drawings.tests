import test_tabs { css, role }
import ../rules/yards { high_wire_yard }
import ../steps { open_plan }

with test_tabs

// The style sheets make a line of this class dashed, and a dot hollow.
test "every drawing marks a wire that counts for nothing, and none marks one that counts" {
  tab = open_plan(high_wire_yard())
  (level, marked) = each(("Level I", 1), ("Level II", 0))
  tab.click(level)
  for drawn in ["#plan path.wire", "#section path.wire"] {
    expect tab.count(css(drawn)) == 1 and tab.count(css("{drawn}.ignored")) == marked
  }

  tab.click("3D")
  tab.click(role(:button, "T1"))
  tab.click("Cut north to south through T1")
  for drawn in ["#model path.wire", "#section circle.wire"] {
    expect tab.count(css(drawn)) == 1 and tab.count(css("{drawn}.ignored")) == marked
  }
}
