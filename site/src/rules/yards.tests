// Small plans whose answers can be worked out by hand.
import ./metres { Metres }
import ./pieces { Extent, Height, Id, Piece, Position }
import ./plans { Plan, Site }
import ./wires { Wire }

pub fn mast(id: Id, x: Position, y: Position, height: Height) -> Piece {
  Piece { ..Piece(id, "M{id}", :mast, x, y), height }
}

pub fn item(
  id: Id,
  x: Position,
  y: Position,
  width: Extent,
  depth: Extent,
  height: Height,
) -> Piece {
  Piece { id, name: "T{id}", kind: :transformer, x, y, width, depth, height }
}

// A yard of 100 m by 60 m, under a sphere whose radius is 25 m.
pub fn yard(contents: [Piece]) -> Plan {
  var plan = Plan("Test yard", Site { width: 100.0, depth: 60.0 })
  plan.radius = 25.0
  plan.spacing = 1.0
  for piece in contents { plan.put(piece) }
  plan
}

// The largest site, with nothing on it.
pub fn largest_yard() -> Plan { Plan("Largest yard", Site { width: 300.0, depth: 300.0 }) }

// The sphere sits on the ground 24 m from M1, so at a distance d from M1 its underside is at
// 25 − √(25² − (24 − d)²). The far corners of T2, T3 and T4 are 5 m, 10 m and 61 m from M1, which
// gives 8.75 m, 4.29 m and the ground.
pub fn one_mast_yard() -> Plan {
  yard([
    mast(1, 30.0, 30.0, 18.0),
    item(2, 27.0, 30.0, 2.0, 6.0, 5.0),
    item(3, 37.0, 35.0, 2.0, 2.0, 5.0),
    item(4, 90.0, 30.0, 2.0, 2.0, 3.0),
  ])
}

// The sphere rests 20 m above the four tips, and sags to 13 m at the middle of T5. The only samples
// are T5's corners, which are 3.5 m from there, where the sphere is 0.25 m higher.
pub fn coarsely_sampled_yard() -> Plan {
  var plan = yard([
    mast(1, 35.0, 30.0, 18.0), mast(2, 65.0, 30.0, 18.0), mast(3, 50.0, 15.0, 18.0),
    mast(4, 50.0, 45.0, 18.0), item(5, 50.0, 30.0, 5.0, 5.0, 13.1),
  ])
  plan.spacing = 5.0
  plan
}

// The plan with a new wire between each pair of masts, as the page would string it.
pub fn strung(take plan: Plan, pairs: [(Id, Id)]) -> Plan {
  for (from, to) in pairs {
    id = plan.unused_id() else panic("the plan is full")
    (one, other) = (plan.get(from) else panic("no mast"), plan.get(to) else panic("no mast"))
    plan.put_wire(Wire(id, plan.unused_name(wires.prefix), one, other, plan.radius))
  }

  plan
}

// The plan with this sag on every wire.
pub fn sagging(take plan: Plan, sag: Height) -> Plan {
  for wire in copy plan.wires { plan.put_wire(Wire { ..wire, sag }) }
  plan
}

// At Level II, T1 is half way between two masts that are too far apart to protect it.
pub fn wide_yard(top: Height = 8.0) -> Plan {
  var plan = yard([
    mast(1, 10.0, 30.0, 15.0),
    mast(2, 90.0, 30.0, 15.0),
    Piece { ..item(3, 50.0, 30.0, 4.0, 4.0, top), name: "T1" },
  ])
  plan.radius = 30.0
  plan.spacing = 0.5
  plan
}

// W1 is at 15.0 m, and sags 1.6 m.
pub fn one_wire_yard(top: Height = 8.0) -> Plan { strung(wide_yard(top: top), [(1, 2)]) }

// The same, but M1 is 20 m tall, so W1 is only at the top of M2.
pub fn uneven_yard(top: Height = 8.0) -> Plan {
  var plan = wide_yard(top: top)
  plan.put(mast(1, 10.0, 30.0, 20.0))
  strung(plan, [(1, 2)])
}

// Both masts and W1 are at 25 m, so at Level I the wire counts for nothing.
pub fn high_wire_yard(top: Height = 8.0) -> Plan {
  var plan = one_wire_yard(top: top)
  plan.raise(:wire(copy plan.wires[0]), 25.0)
  plan.radius = 20.0
  plan
}

// W1 and W2 are at 15.0 m with no sag, and run 10 m to each side of T1's centre.
pub fn two_wire_yard(top: Height = 8.0) -> Plan {
  var plan = wide_yard(top: top)
  plan.put(mast(1, 10.0, 20.0, 15.0))
  plan.put(mast(2, 90.0, 20.0, 15.0))
  plan.put(mast(4, 10.0, 40.0, 15.0))
  plan.put(mast(5, 90.0, 40.0, 15.0))
  sagging(strung(plan, [(1, 2), (4, 5)]), 0.0)
}

// The largest site, with all 200 pieces: 36 masts, 20 wires and 144 items in tight bays.
pub fn crowded_yard() -> Plan {
  var plan = largest_yard()
  for i in 0..36 {
    plan.put(mast(i + 1, Metres.units(10 + 560 * (i % 6)), Metres.units(190 + 560 * (i / 6)), 18.0))
  }

  for i in 0..144 {
    (x, y) = (150 + 560 * (i % 12 / 3) + 140 * (i % 3), 800 + 130 * (i / 12))
    plan.put(item(i + 37, Metres.units(x), Metres.units(y), 9.0, 6.0, 6.0))
  }

  strung(plan, List.filled_by(20, i => (7 + i + i / 5, 8 + i + i / 5)))
}
