import json
import ./example
import ./findings { assess }
import ./outcomes { exposed_items }
import ./pieces { Position }
import ./plans { Plan, Refusal }
import ./yards { mast, one_wire_yard, strung, two_wire_yard, wide_yard, yard }

fn verdict(plan: Plan) -> (Bool, Metres?) {
  [finding] = assess(plan) else panic("there's one item")
  (finding.is_protected(), finding.margin())
}

fn new_wire(x: Position, y: Position, height: Height) -> (Metres, Metres) {
  wire = Wire(3, "W1", mast(1, 10.0, 10.0, 40.0), mast(2, x, y, height), 30.0)
  (wire.height, wire.sag)
}

test "a new wire is at the shorter mast's top or the radius, and sags 2% of its span, rounded up" {
  expect new_wire(90.0, 10.0, 15.0) == (15.0, 1.6)
  expect new_wire(90.0, 10.1, 15.0) == (15.0, 1.7)
  expect new_wire(40.0, 50.0, 35.0) == (30.0, 1.0)
  expect new_wire(90.0, 10.0, 1.2) == (1.2, 1.2)
}

// The sphere stands off √(13.4 × 46.6) = 24.99 m, so 2 m from the wire it's 10.72 m up.
test "a wire protects what's under it, at its height less its sag" {
  expect verdict(wide_yard()) == (false, none)
  var plan = one_wire_yard()
  expect verdict(plan) == (true, some(2.7))
  plan.put_wire(Wire { ..plan.wires[0], sag: 0.0 })
  expect verdict(plan) == (true, some(3.9))
}

// It sags 30 − √(30² − 10²) = 1.72 m.
test "the sphere sags between two wires" {
  expect verdict(two_wire_yard(top: 13.2)) == (true, some(0.0))
  expect verdict(two_wire_yard(top: 13.3)) == (false, some(-0.1))
}

test "a wire that's fixed above the radius counts for nothing, even if it sags below it" {
  var plan = wide_yard()
  for piece in plan.masts() { plan.put(Piece { ..piece, height: 25.0 }) }
  plan = strung(plan, [(1, 2)])
  expect verdict(plan) == (true, some(9.4))
  plan.radius = 20.0
  plan.put_wire(Wire { ..plan.wires[0], height: 20.1 })
  expect verdict(plan) == (false, none) and plan.ignored_wires() == plan.wires
  plan.put_wire(Wire { ..plan.wires[0], height: 20.0 })
  expect verdict(plan) == (true, some(3.1)) and plan.ignored_wires().is_empty()
}

// The span is 50 m, on the slant.
test "a sag of exactly 1% isn't too little, and a new wire's is only if its masts are very short" {
  plan = strung(yard([mast(1, 10.0, 10.0, 15.0), mast(2, 40.0, 50.0, 0.4)]), [(1, 2)])
  (from, to) = plan.ends(plan.wires[0])
  expect plan.wires[0].sag == 0.4 and plan.taut_wires() == plan.wires
  wire = Wire { ..plan.wires[0], sag: 0.5 }
  expect not wire.is_taut(from, to) and wire.is_taut(from, Piece { ..to, x: 40.1 })
}

test "a wire follows its mast, can't rise past its other mast, and goes when it goes" {
  var plan = one_wire_yard()
  plan.put(mast(2, 90.0, 40.0, 15.0))
  expect verdict(plan) == (false, some(-2.2))
  plan.put(mast(2, 90.0, 40.0, 20.0))
  expect plan.wires == one_wire_yard().wires
  plan.remove(each(1, 2, 4))
  expect plan.wires.is_empty()
}

test "a change that would break a wire's limits is refused" {
  var plan = one_wire_yard()
  wire = copy plan.wires[0]
  expect plan.put_wire(Wire { ..wire, id: 5, from: 2, to: 1 }) fails Refusal.already_joined("W1")
  expect plan.put_wire(Wire { ..wire, to: 1 }) fails Refusal.same_mast
  expect plan.put_wire(Wire { ..wire, to: each(3, 9) }) fails Refusal.missing_mast("W1")
  expect plan.put_wire(Wire { ..wire, height: 15.1 }) fails Refusal.above_mast("W1", "M1")
  expect plan.put_wire(Wire { ..wire, sag: 15.1 }) fails Refusal.sags_to_below_ground("W1")
  expect plan.put(mast(1, 10.0, 30.0, 1.5)) fails Refusal.sags_to_below_ground("W1")
  expect plan == one_wire_yard()
}

test "wires count toward the 200 pieces" {
  var plan = yard(List.filled_by(20, i => mast(i + 1, Metres.units(20 + 40 * i), 30.0, 15.0)))
  var pairs = List<(Id, Id)>()
  for from in 1..=20 {
    for to in 1..from { pairs.push((from, to)) }
  }

  plan = strung(plan, pairs[..179])
  expect plan.unused_id() == 200 and plan.unused_name(prefix) == "W180"
  expect strung(plan, [pairs[179]]).unused_id() is none
}

test "a plan reads back with its wires, unless one has been edited to break a rule" {
  text = json.encode(two_wire_yard())
  expect json.try_decode<Plan>(text) == two_wire_yard()
  (good, bad) = each(
    (`"to":2`, `"to":9`),
    (`"to":2`, `"to":1`),
    (`"to":2`, `"to":3`),
    (`"from":4,"to":5`, `"from":2,"to":1`),
    (`"to":2,"height":15.0`, `"to":2,"height":15.1`),
    (`"to":2,"height":15.0`, `"to":2,"height":14.95`),
    (`"sag":0.0`, `"sag":15.1`),
    (`"sag":0.0`, `"sag":-0.1`),
    (`"id":7`, `"id":6`),
    (`"id":7`, `"id":3`),
    (`"id":7`, `"id":201`),
  )
  expect json.try_decode<Plan>(text.replace(good, bad)) is none
}

test "four wires leave four of the example's ten exposed items at Level II" {
  var plan = example.project().plan
  plan.radius = 30.0
  expect exposed_items(assess(plan)).size == 10
  plan = strung(plan, [(18, 19), (19, 20), (21, 22), (23, 24)])
  expect plan.wires.map(it => "{it.name} {it.height} {it.sag}")
    == ["W1 18.0 0.7", "W2 18.0 0.7", "W3 18.0 1.4", "W4 14.0 1.2"]
  expect exposed_items(assess(plan)).map(it => it.name)
    == ["Main bus", "T1", "Switch room", "Control room"]
}
