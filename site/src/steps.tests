// What the page tests have in common.
import json
import test_tabs { BrowserTab, css, open_tab }
import ./rules/plans { Plan }
import ./rules/projects { Line, Project, Spot }

// Its section runs from west to east, 30 m from the north fence.
pub fn open_plan(plan: Plan) -> BrowserTab {
  line = Line { from: Spot { x: 0.0, y: 30.0 }, to: Spot { x: 100.0, y: 30.0 } }
  tab = open_tab("/")
  tab.resize(1440, 900)
  tab.store(:local, "project", json.encode(Project { plan, line }))
  tab.reload()
  tab
}

pub fn enter(tab: BrowserTab, field: Str, text: Str) {
  tab.type(field, text)
  tab.press("enter")
}

pub fn text_of(tab: BrowserTab, selector: Str) -> Text { tab.texts(css(selector)).join(" | ") }

pub fn schedule_rows(tab: BrowserTab) -> List<Text> {
  tab.texts(css(".schedule td")).chunks(4).map(cells => cells.join(", "))
}
