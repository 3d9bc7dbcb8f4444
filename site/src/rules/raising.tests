import random
import ./findings
import ./pieces { max_height }
import ./wires { Wire }
import ./yards { item, mast, one_mast_yard, strung, uneven_yard, yard }

// T3's far corner is 10 m away and 5 m high, so the sphere has to be kept more than 10 + 15 m from
// the mast. That's its whole radius, and no mast can do better. At 9.5 m, √(h(50 − h)) has to
// exceed 24.5, which takes 20.03 m.
test "the increase is the textbook's, rounded up to a tenth of a metre" {
  plan = one_mast_yard()
  near = item(5, 36.6, 34.7, 2.0, 2.0, 5.0)
  found = remedies(plan, plan.supports(), [plan.pieces[2], plan.pieces[3], near])
  expect found.map(it => it.item.name) == ["T5", "T3", "T4"]
  expect found.map(it => it.increase()) == [some(2.1), none, none]
}

test "an item that's already protected needs no increase" {
  plan = one_mast_yard()
  expect least_height(plan, :mast(plan.pieces[0]), plan.pieces[1]) == 18.0
}

test "a mast that's as tall as is allowed can't be raised" {
  plan = yard([mast(1, 30.0, 30.0, 60.0), item(2, 50.0, 30.0, 2.0, 2.0, 5.0)])
  expect least_height(plan, :mast(plan.pieces[0]), plan.pieces[1]) is none
}

type Low = Metres where 1.0 <= it <= 14.0

test "putting the answer in the plan protects the item, and a tenth less doesn't" (
  start: Low,
  other: Low,
  top: Low,
) {
  raised = mast(1, 40.0, 30.0, start)
  var plan = yard([raised, mast(2, 55.0, 32.0, other + 8.0), item(3, 46.0, 30.0, 4.0, 3.0, top)])
  answer = least_height(plan, :mast(raised), plan.pieces[2])
  plan.put(Piece { ..raised, height: answer else max_height })
  expect findings.assess(plan)[0].is_protected() == (answer is not none)
  if answer is some(height) and height > start {
    plan.put(Piece { ..raised, height: height - 0.1 })
    expect not findings.assess(plan)[0].is_protected()
  }
}

test "a wire's Raise moves no other wire, even one at the top of a mast that it takes up" {
  var plan = uneven_yard()
  plan.put(mast(5, 90.0, 55.0, 20.0))
  plan = strung(plan, [(2, 5)])
  expect taken_along(plan, :wire(plan.wires[0]), 18.0) == [:mast(mast(2, 90.0, 30.0, 18.0))]
  plan.raise(:wire(copy plan.wires[0]), 18.0)
  expect plan.wires.map(it => it.height) == [18.0, 15.0]
}

// This makes each change as a person would, one field at a time, and tries every height.
fn least_by_hand(take plan: Plan, wire: Wire) -> Height? {
  others = plan.wires.filter(it => it.id != wire.id)
  for units in wire.height.units..=min(plan.radius, max_height).units {
    height: Height = Metres.units(units)
    for end in plan.masts().filter(it => wire.hangs_from(it.id) and it.height < height) {
      plan.put(Piece { ..end, height })
    }

    // A wire's Raise moves no other wire, so any that followed its masts are put back.
    for other in others { plan.put_wire(other) }
    plan.put_wire(Wire { ..wire, height })
    grid = plan.grid(plan.equipment()[0])
    if sampling.passes(plan.shield(), grid, grid.whole()) { return height }
  }

  none
}

fn random_strung_yard(seed: u64) -> Plan {
  var rng = random.new(seed)
  var plan = yard([item(1, 50.0, 30.0, 4.0, 3.0, Metres.units(rng.below(100)))])
  plan.radius = Metres.units(100 + rng.below(100))
  for id in 2..=4 {
    (x, y) = ([200, 560, 700][id - 2] + rng.below(100), 200 + rng.below(200))
    plan.put(mast(id, Metres.units(x + 10), Metres.units(y), Metres.units(rng.below(200))))
  }

  strung(plan, [(2, 3), (2, 4)])
}

test "a wire's advice is the first height that works when each is tried by hand" (seed: u64) {
  set_time_limit(120s)
  plan = random_strung_yard(seed)
  expect least_height(plan, :wire(plan.wires[0]), plan.pieces[0])
    == least_by_hand(plan, plan.wires[0])
}

fn typed(take plan: Plan, piece: Piece, height: Height) -> Plan {
  plan.put(Piece { ..piece, height })
  plan
}

test "a mast's advice is the first height that works when each is typed" (seed: u64) {
  set_time_limit(120s)
  plan = random_strung_yard(seed)
  (chosen, grid) = (plan.masts()[each(0, 1)], plan.grid(plan.pieces[0]))
  var first: Height? = none
  for units in chosen.height.units..=max_height.units {
    height: Height = Metres.units(units)
    expect raised(plan, :mast(chosen), height) == typed(plan, chosen, height)
    if sampling.passes(typed(plan, chosen, height).shield(), grid, grid.whole()) {
      first = height
      break
    }
  }

  expect least_height(plan, :mast(chosen), plan.pieces[0]) == first
}
