// What the page tests have in common.
import json
import test_tabs { BrowserTab, css, open_blank_tab }
import ./geometry/shapes { Rectangle }
import ./rules/plans { Plan }
import ./rules/projects { Line, Project, Spot }

// Its section runs from west to east, 30 m from the north fence.
pub fn open_plan(plan: Plan, language: Str? = none) -> BrowserTab {
  line = Line { from: Spot { x: 0.0, y: 30.0 }, to: Spot { x: 100.0, y: 30.0 } }
  tab = open_blank_tab()
  if language is some(chosen) { tab.set_language(chosen) }
  tab.visit("/")
  tab.resize(1440, 900)
  tab.store(:unsent, "project", json.encode(Project(plan, line)))
  tab
}

pub fn enter(tab: BrowserTab, field: Str, text: Str) {
  tab.type(field, text)
  tab.press("enter")
}

pub fn text_of(tab: BrowserTab, selector: Str) -> Text { tab.texts(css(selector)).join(" | ") }

pub fn number_in(tab: BrowserTab, selector: Str, attribute: Str) -> F64 {
  tab.attribute(css(selector), attribute)?.to_float() else panic("that isn't a number")
}

// The corners of a path that's made of straight lines, in its drawing's own units.
pub fn corners_of(tab: BrowserTab, selector: Str) -> List<(F64, F64)> {
  path = tab.attribute(css(selector), "d") else ""
  words = path.replace("M", " ").replace("L", " ").replace("Z", "").words().list()
  words.filter_map(it => it.to_float()).chunks(2).map(pair => (pair[0], pair[1]))
}

pub fn schedule_rows(tab: BrowserTab) -> List<Text> {
  tab.texts(css(".schedule td")).chunks(4).map(cells => cells.join(", "))
}

// The pixel of the plan that shows a place on the site, going by where its fence is drawn.
pub fn pixel_of(tab: BrowserTab, x: F64, y: F64) -> (F64, F64) {
  (frame, site) = (tab.bounding_box(css("#plan")), tab.bounding_box(css("#site")))
  (width, depth) = (number_in(tab, "#site", "width"), number_in(tab, "#site", "height"))
  (site.x - frame.x + site.width * x / width, site.y - frame.y + site.height * y / depth)
}

pub fn point(tab: BrowserTab, x: F64, y: F64) {
  (left, top) = pixel_of(tab, x, y)
  tab.point_at(css("#plan"), left, top)
}

pub fn hold(tab: BrowserTab, x: F64, y: F64) {
  point(tab, x, y)
  tab.pointer_down()
}

pub fn let_go(tab: BrowserTab, x: F64, y: F64) {
  point(tab, x, y)
  tab.pointer_up()
}

pub fn pick(tab: BrowserTab, x: F64, y: F64) {
  hold(tab, x, y)
  tab.pointer_up()
}

pub fn touch(tab: BrowserTab, x: F64, y: F64) {
  (left, top) = pixel_of(tab, x, y)
  tab.finger_down(css("#plan"), left, top)
  tab.finger_up()
}

pub fn string_wire(tab: BrowserTab, from: Str, to: Str) {
  tab.click("String a wire")
  for mast in [from, to] { tab.click(css("#picker button", text: mast)) }
}

fn box_of(tab: BrowserTab, selector: Str) -> Rectangle {
  box = tab.bounding_box(css(selector))
  Rectangle { west: box.x, north: box.y, east: box.x + box.width, south: box.y + box.height }
}

// Where the browser has really drawn each of some siblings, less half a pixel for rounding.
pub fn boxes_of(tab: BrowserTab, parent: Str, child: Str) -> List<Rectangle> {
  List.filled_by(tab.count(css("{parent} > {child}")), i => {
    box_of(tab, "{parent} > :nth-child({i + 1} of {child})").grown(-0.5)
  })
}

pub fn are_apart(boxes: [Rectangle]) -> Bool {
  boxes.all(box => boxes.count(other => other.overlaps(box)) == 1)
}

pub fn are_clear_of(boxes: [Rectangle], others: [Rectangle]) -> Bool {
  not others.is_empty() and boxes.all(box => not others.any(other => other.overlaps(box)))
}

pub fn saved(tab: BrowserTab) -> Project {
  json.decode<Project>(tab.stored(:unsent, "project") else "")
}

pub fn saved_place(tab: BrowserTab, name: Str) -> Text {
  piece = saved(tab).plan.pieces.first_where(it => it.name == name) else return "nowhere"
  "{piece.x}, {piece.y}"
}
