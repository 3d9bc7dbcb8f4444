import ./yards { yard }

// The road runs from y = 17.5 to 22.5, and the transformer from x = 45.5 to 54.5.
fn yard_with_road() -> Plan {
  var plan = yard([
    Piece(1, "Road 1", :road, 15.0, 20.0),
    Piece(2, "T1", :transformer, 50.0, 10.0),
    Piece(3, "M1", :mast, 5.0, 5.0),
  ])
  plan.radius = 30.0
  plan.resize(Site { width: 60.0, depth: 40.0 })
  plan
}

fn objection_to_mast(x: Position, y: Position) -> Refusal? {
  yard_with_road().objection(Piece(4, "M2", :mast, x, y))
}

test "a mast may stand against a road or a foundation, but not on one" {
  expect objection_to_mast(10.0, 16.5) is none
  expect objection_to_mast(10.0, 16.6) == :blocked("Road 1")
  expect objection_to_mast(44.5, 10.0) is none
  expect objection_to_mast(44.6, 10.0) == :blocked("T1")
  expect objection_to_mast(6.9, 5.0) == :blocked("M1")
}

test "everything stays inside the fence" {
  expect objection_to_mast(59.0, 39.0) is none
  expect objection_to_mast(59.0, 39.1) == :outside("M2")
  var plan = yard_with_road()
  expect plan.resize(Site { width: 54.4, depth: 40.0 }) fails Refusal.outside("T1")
  plan.resize(Site { width: 54.5, depth: 40.0 })
  expect plan.site.width == 54.5
}

test "equipment may cross a road, but not a mast" {
  expect yard_with_road().objection(Piece(4, "Bus 1", :busbar, 15.0, 20.0)) is none
  expect yard_with_road().objection(Piece(4, "Bus 1", :busbar, 15.0, 5.0)) == :blocked("M1")
}

test "only the masts make up the shield" {
  expect yard_with_road().shield()
    == Shield { radius: 30_000, tips: [Point { x: 5_000, y: 5_000, z: 18_000 }] }
}

test "a plan reads back from its file, unless that has been edited to break a rule" {
  text = json.encode(yard_with_road())
  expect json.try_decode<Plan>(text) == yard_with_road()
  (good, bad) = each(
    (`"y":5.0`, `"y":20.0`),
    (`"id":3`, `"id":2`),
    (`"x":50.0`, `"x":59.0`),
    (`"radius":30.0`, `"radius":0`),
  )
  expect json.try_decode<Plan>(text.replace(good, bad)) is none
}
