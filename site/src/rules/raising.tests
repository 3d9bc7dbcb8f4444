import random
import ./findings
import ./pieces { max_height }
import ./wires { Wire }
import ./yards {
  high_wire_yard, item, mast, one_mast_yard, one_wire_yard, strung, uneven_yard, yard,
}

// T3's far corner is 10 m away and 5 m high, so the sphere has to be kept more than 10 + 15 m from
// the mast. That's its whole radius, and no mast can do better. At 9.5 m, √(h(50 − h)) has to
// exceed 24.5, which takes 20.03 m.
test "the increase is the textbook's, rounded up to a tenth of a metre" {
  plan = one_mast_yard()
  near = item(5, 36.6, 34.7, 2.0, 2.0, 5.0)
  found = remedies(plan, plan.supports(), [plan.pieces[2], plan.pieces[3], near])
  expect found.map(it => it.item.name) == ["T5", "T3", "T4"]
  expect found.map(it => it.increase()) == [some(2.1), none, none]
}

test "an item that's already protected needs no increase" {
  plan = one_mast_yard()
  expect least_height(plan, :mast(plan.pieces[0]), plan.pieces[1]) == 18.0
}

test "a mast that's as tall as is allowed can't be raised" {
  plan = yard([mast(1, 30.0, 30.0, 60.0), item(2, 50.0, 30.0, 2.0, 2.0, 5.0)])
  expect least_height(plan, :mast(plan.pieces[0]), plan.pieces[1]) is none
}

// T2 and T4 mirror each other, and each takes 20.1 m. T3 takes 10.1 m.
test "the headline is the largest increase that helps, whatever the order, and with a tie" {
  plan = yard([
    mast(1, 30.0, 30.0, 8.0), item(2, 36.6, 34.7, 2.0, 2.0, 5.0),
    item(3, 27.0, 30.0, 2.0, 6.0, 5.0), item(4, 36.6, 25.3, 2.0, 2.0, 5.0),
    item(5, 90.0, 30.0, 2.0, 2.0, 3.0),
  ])
  advice =
    advise_support(plan, :mast(plan.pieces[0]), each(plan.equipment(), plan.equipment().reversed()))
  expect advice.increase == 12.1
  expect advice.possible.map(it => it.increase()) == [some(2.1), some(12.1), some(12.1)]
  expect advice.beyond.map(it => it.name) == ["T5"]
}

test "there's no headline if there are no items, or none that the mast can cover" {
  plan = one_mast_yard()
  expect advise_support(plan, :mast(plan.pieces[0]), plan.pieces[2..each(2, 4)]).increase is none
}

type Low = Metres where 1.0 <= it <= 14.0

test "putting the answer in the plan protects the item, and a tenth less doesn't" (
  start: Low,
  other: Low,
  top: Low,
) {
  raised = mast(1, 40.0, 30.0, start)
  var plan = yard([raised, mast(2, 55.0, 32.0, other + 8.0), item(3, 46.0, 30.0, 4.0, 3.0, top)])
  answer = least_height(plan, :mast(raised), plan.pieces[2])
  plan.put(Piece { ..raised, height: answer else max_height })
  expect findings.assess(plan)[0].is_protected() == (answer is not none)
  if answer is some(height) and height > start {
    plan.put(Piece { ..raised, height: height - 0.1 })
    expect not findings.assess(plan)[0].is_protected()
  }
}

fn offers(plan: Plan, item: Piece) -> List<Text> {
  advise_item(plan, item).filter_map(it => "{it.support.name()} {try it.increase()}")
}

// At 15.1 m the sphere stands off 26.04 m, and 2 m from the wire it's 12.05 m up.
test "a wire is raised with its sag, and takes up the masts that would be too short" {
  var plan = one_wire_yard(top: 12.0)
  plan.put(mast(2, 90.0, 30.0, 20.0))
  expect offers(plan, plan.pieces[2]) == ["M1 1.7", "W1 1.7"]
  plan.raise(:wire(copy plan.wires[0]), 16.7)
  expect plan.pieces.map(it => it.height) == [16.7, 20.0, 12.0]
  expect plan.wires.map(it => (it.height, it.sag)) == [(16.7, 1.6)]
}

// At the top's edge, the sphere is 11.098 m up with the wire at 19.7 m, 11.117 m with it at 19.8 m,
// and 11.152 m with it at 20 m.
test "a wire is offered up to the radius, and no higher" {
  var plan = one_wire_yard(top: each(11.1, 11.2))
  plan.radius = 20.0
  is_low = plan.pieces[2].height == 11.1
  expect offers(plan, plan.pieces[2]) == if is_low { ["W1 4.8"] } else { [] }
  plan.radius = 14.9
  expect offers(plan, plan.pieces[2]).is_empty()
}

test "a wire above the radius is offered for just the items that it would cover there" {
  var plan = high_wire_yard()
  plan.put(item(5, 40.0, 30.0, 4.0, 4.0, 11.1))
  plan.put(item(6, 60.0, 30.0, 4.0, 4.0, 11.2))
  advice = advise_support(plan, :wire(plan.wires[0]), plan.equipment())
  expect advice.if_lowered.map(it => it.name) == ["T1", "T5"]
  expect advice.beyond.map(it => it.name) == ["T6"] and advice.increase is none
  expect plan.equipment().map(it => wires_to_lower(plan, it).size) == [1, 1, 0]
}

test "a wire isn't offered at the radius if it sags by more than that" {
  var plan = high_wire_yard(top: 0.0)
  plan.put_wire(Wire { ..plan.wires[0], sag: each(10.0, 20.1) })
  expect wires_to_lower(plan, plan.pieces[2]).is_empty() == (plan.wires[0].sag == 20.1)
}

// The wire sags to the ground, so it only helps by taking M1 up with it.
test "a mast's rise counts in its wire's advice, and the mast comes first on a tie" {
  var plan = strung(yard([mast(1, 30.0, 30.0, 8.0), mast(2, 5.0, 5.0, 8.0)]), [(1, 2)])
  plan.put_wire(Wire { ..plan.wires[0], sag: 8.0 })
  plan.put(item(4, 36.6, 34.7, 2.0, 2.0, 5.0))
  expect offers(plan, plan.pieces[2]) == ["M1 12.1", "W1 12.1"]
}

test "a wire's Raise moves no other wire, even one at the top of a mast that it takes up" {
  var plan = uneven_yard()
  plan.put(mast(5, 90.0, 55.0, 20.0))
  plan = strung(plan, [(2, 5)])
  expect taken_along(plan, :wire(plan.wires[0]), 18.0) == [:mast(mast(2, 90.0, 30.0, 18.0))]
  plan.raise(:wire(copy plan.wires[0]), 18.0)
  expect plan.wires.map(it => it.height) == [18.0, 15.0]
}

// The search tries 60 m first. If W1 went past the radius there, M2 would seem to be no help.
test "a mast is offered for its wire's sake, though its other mast is taller than the radius" {
  var plan = uneven_yard(top: 12.0)
  plan.put(mast(1, 10.0, 30.0, 40.0))
  expect offers(plan, plan.pieces[2]) == ["M2 1.7", "W1 1.7"]
  plan.raise(:mast(copy plan.pieces[1]), 60.0)
  expect plan.wires[0].height == 30.0
}

test "a mast isn't offered if its wire is below its top, or would be stopped too low" {
  var plan = uneven_yard(top: 12.0)
  if each(true, false) {
    plan.put(mast(2, 90.0, 30.0, 15.1))
    plan.put_wire(Wire { ..plan.wires[0], height: 15.0 })
  } else {
    plan.put(mast(1, 10.0, 30.0, 16.6))
  }

  expect offers(plan, plan.pieces[2]) == ["W1 1.7"]
}

// This makes each change as a person would, one field at a time, and tries every height.
fn least_by_hand(take plan: Plan, wire: Wire) -> Height? {
  others = plan.wires.filter(it => it.id != wire.id)
  for units in wire.height.units..=min(plan.radius, max_height).units {
    height: Height = Metres.units(units)
    for end in plan.masts().filter(it => wire.hangs_from(it.id) and it.height < height) {
      plan.put(Piece { ..end, height })
    }

    // A wire's Raise moves no other wire, so any that followed its masts are put back.
    for other in others { plan.put_wire(other) }
    plan.put_wire(Wire { ..wire, height })
    grid = plan.grid(plan.equipment()[0])
    if sampling.passes(plan.shield(), grid, grid.whole()) { return height }
  }

  none
}

fn random_strung_yard(seed: u64) -> Plan {
  var rng = random.new(seed)
  var plan = yard([item(1, 50.0, 30.0, 4.0, 3.0, Metres.units(rng.below(100)))])
  plan.radius = Metres.units(100 + rng.below(100))
  for id in 2..=4 {
    (x, y) = ([200, 560, 700][id - 2] + rng.below(100), 200 + rng.below(200))
    plan.put(mast(id, Metres.units(x + 10), Metres.units(y), Metres.units(rng.below(200))))
  }

  strung(plan, [(2, 3), (2, 4)])
}

test "a wire's advice is the first height that works when each is tried by hand" (seed: u64) {
  set_time_limit(120s)
  plan = random_strung_yard(seed)
  expect least_height(plan, :wire(plan.wires[0]), plan.pieces[0])
    == least_by_hand(plan, plan.wires[0])
}

fn typed(take plan: Plan, piece: Piece, height: Height) -> Plan {
  plan.put(Piece { ..piece, height })
  plan
}

test "a mast's advice is the first height that works when each is typed" (seed: u64) {
  set_time_limit(120s)
  plan = random_strung_yard(seed)
  (chosen, grid) = (plan.masts()[each(0, 1)], plan.grid(plan.pieces[0]))
  var first: Height? = none
  for units in chosen.height.units..=max_height.units {
    height: Height = Metres.units(units)
    expect raised(plan, :mast(chosen), height) == typed(plan, chosen, height)
    if sampling.passes(typed(plan, chosen, height).shield(), grid, grid.whole()) {
      first = height
      break
    }
  }

  expect least_height(plan, :mast(chosen), plan.pieces[0]) == first
}
