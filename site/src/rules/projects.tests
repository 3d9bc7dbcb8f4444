// A site of 40 m by 30 m, as the first version saved it.
fn file_with(from: Str, to: Str) -> Text {
  `{"plan":{"name":"Small","radius":30.0,"spacing":0.5,"site":{"width":40.0,"depth":30.0},`
    + `"pieces":[{"id":1,"name":"M1","kind":"mast","x":5.0,"y":6.0,"width":2.0,"depth":2.0,`
    + `"height":18.0}]},"line":{"from":`
    + from
    + `,"to":`
    + to
    + `}}`
}

test "a file whose line ends on the fence is read, and written again as it was" {
  text = file_with(`{"x":0.0,"y":2.0}`, `{"x":40.0,"y":30.0}`)
  expect json.encode(json.decode<Project>(text)) == text
}

test "a file with an end of its line outside the fence keeps its plan, and gets a new line" {
  inside = `{"x":1.0,"y":2.0}`
  outside = each(`{"x":290.0,"y":280.0}`, `{"x":40.1,"y":30.0}`, `{"x":40.0,"y":30.1}`)
  project = json.decode<Project>(each(file_with(inside, outside), file_with(outside, inside)))
  expect project.plan.pieces.map(it => it.name) == ["M1"]
  expect project.line == Line { from: Spot { x: 0.0, y: 15.0 }, to: Spot { x: 40.0, y: 15.0 } }
}

test "a file whose line has no length is refused" {
  expect json.try_decode<Project>(file_with(`{"x":1.0,"y":2.0}`, `{"x":1.0,"y":2.0}`)) is none
}
