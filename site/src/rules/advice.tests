import ./yards { item, mast, one_mast_yard, one_wire_yard, strung, uneven_yard, yard }

// T2 and T4 mirror each other, and each takes 20.1 m. T3 takes 10.1 m.
test "the headline is the largest increase that helps, whatever the order, and with a tie" {
  plan = yard([
    mast(1, 30.0, 30.0, 8.0), item(2, 36.6, 34.7, 2.0, 2.0, 5.0),
    item(3, 27.0, 30.0, 2.0, 6.0, 5.0), item(4, 36.6, 25.3, 2.0, 2.0, 5.0),
    item(5, 90.0, 30.0, 2.0, 2.0, 3.0),
  ])
  advice =
    advise_support(plan, :mast(plan.pieces[0]), each(plan.equipment(), plan.equipment().reversed()))
  expect advice.increase == 12.1
  expect advice.possible.map(it => it.increase()) == [some(2.1), some(12.1), some(12.1)]
  expect advice.beyond.map(it => it.name) == ["T5"]
}

test "there's no headline if there are no items, or none that the mast can cover" {
  plan = one_mast_yard()
  expect advise_support(plan, :mast(plan.pieces[0]), plan.pieces[2..each(2, 4)]).increase is none
}

fn offers(plan: Plan, item: Piece) -> List<Text> {
  advise_item(plan, item).filter_map(it => "{it.support.name()} {try it.increase()}")
}

// At 15.1 m the sphere stands off 26.04 m, and 2 m from the wire it's 12.05 m up.
test "a wire is raised with its sag, and takes up the masts that would be too short" {
  var plan = one_wire_yard(top: 12.0)
  plan.put(mast(2, 90.0, 30.0, 20.0))
  expect offers(plan, plan.pieces[2]) == ["M1 1.7", "W1 1.7"]
  plan.raise(:wire(copy plan.wires[0]), 16.7)
  expect plan.pieces.map(it => it.height) == [16.7, 20.0, 12.0]
  expect plan.wires.map(it => (it.height, it.sag)) == [(16.7, 1.6)]
}

// At the top's edge, the sphere is 11.098 m up with the wire at 19.7 m, 11.117 m with it at 19.8 m,
// and 11.152 m with it at 20 m.
test "a wire is offered up to the radius, and no higher" {
  var plan = one_wire_yard(top: each(11.1, 11.2))
  plan.radius = 20.0
  is_low = plan.pieces[2].height == 11.1
  expect offers(plan, plan.pieces[2]) == if is_low { ["W1 4.8"] } else { [] }
  plan.radius = 14.9
  expect offers(plan, plan.pieces[2]).is_empty()
}

// The wire sags to the ground, so it only helps by taking M1 up with it.
test "a mast's rise counts in its wire's advice, and the mast comes first on a tie" {
  var plan = strung(yard([mast(1, 30.0, 30.0, 8.0), mast(2, 5.0, 5.0, 8.0)]), [(1, 2)])
  plan.put_wire(Wire { ..plan.wires[0], sag: 8.0 })
  plan.put(item(4, 36.6, 34.7, 2.0, 2.0, 5.0))
  expect offers(plan, plan.pieces[2]) == ["M1 12.1", "W1 12.1"]
}

// The search tries 60 m first. If W1 went past the radius there, M2 would seem to be no help.
test "a mast is offered for its wire's sake, though its other mast is taller than the radius" {
  var plan = uneven_yard(top: 12.0)
  plan.put(mast(1, 10.0, 30.0, 40.0))
  expect offers(plan, plan.pieces[2]) == ["M2 1.7", "W1 1.7"]
  plan.raise(:mast(copy plan.pieces[1]), 60.0)
  expect plan.wires[0].height == 30.0
}

test "a mast isn't offered if its wire is below its top, or would be stopped too low" {
  var plan = uneven_yard(top: 12.0)
  if each(true, false) {
    plan.put(mast(2, 90.0, 30.0, 15.1))
    plan.put_wire(Wire { ..plan.wires[0], height: 15.0 })
  } else {
    plan.put(mast(1, 10.0, 30.0, 16.6))
  }

  expect offers(plan, plan.pieces[2]) == ["W1 1.7"]
}
