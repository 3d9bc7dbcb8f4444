import ./findings
import ./yards { item, mast, one_mast_yard, yard }

// T3's far corner is 10 m away and 5 m high, so the sphere has to be kept more than 10 + 15 m from
// the mast. That's its whole radius, and no mast can do better. At 9.5 m, √(h(50 − h)) has to
// exceed 24.5, which takes 20.03 m.
test "the increase is the textbook's, rounded up to a tenth of a metre" {
  plan = one_mast_yard()
  near = item(5, 36.6, 34.7, 2.0, 2.0, 5.0)
  found = remedies(plan, plan.masts(), [plan.pieces[2], plan.pieces[3], near])
  expect found.map(it => it.item.name) == ["T5", "T3", "T4"]
  expect found.map(it => it.increase()) == [some(2.1), none, none]
}

test "an item that's already protected needs no increase" {
  plan = one_mast_yard()
  expect least_height(plan, plan.pieces[0], plan.pieces[1]) == 18.0
}

test "a mast that's as tall as is allowed can't be raised" {
  plan = yard([mast(1, 30.0, 30.0, 60.0), item(2, 50.0, 30.0, 2.0, 2.0, 5.0)])
  expect least_height(plan, plan.pieces[0], plan.pieces[1]) is none
}

// T2 and T4 mirror each other, and each takes 20.1 m. T3 takes 10.1 m.
test "the headline is the largest increase that helps, whatever the order, and with a tie" {
  plan = yard([
    mast(1, 30.0, 30.0, 8.0), item(2, 36.6, 34.7, 2.0, 2.0, 5.0),
    item(3, 27.0, 30.0, 2.0, 6.0, 5.0), item(4, 36.6, 25.3, 2.0, 2.0, 5.0),
    item(5, 90.0, 30.0, 2.0, 2.0, 3.0),
  ])
  advice = advise_mast(plan, plan.pieces[0], each(plan.equipment(), plan.equipment().reversed()))
  expect advice.increase == 12.1
  expect advice.possible.map(it => it.increase()) == [some(2.1), some(12.1), some(12.1)]
  expect advice.beyond.map(it => it.name) == ["T5"]
}

test "there's no headline if there are no items, or none that the mast can cover" {
  plan = one_mast_yard()
  expect advise_mast(plan, plan.pieces[0], plan.pieces[2..each(2, 4)]).increase is none
}

type Low = Metres where 1.0 <= it <= 14.0

test "putting the answer in the plan protects the item, and a tenth less doesn't" (
  start: Low,
  other: Low,
  top: Low,
) {
  raised = mast(1, 40.0, 30.0, start)
  var plan = yard([raised, mast(2, 55.0, 32.0, other + 8.0), item(3, 46.0, 30.0, 4.0, 3.0, top)])
  answer = least_height(plan, raised, plan.pieces[2])
  plan.put(Piece { ..raised, height: answer else max_height })
  expect findings.assess(plan)[0].is_protected() == (answer is not none)
  if answer is some(height) and height > start {
    plan.put(Piece { ..raised, height: height - 0.1 })
    expect not findings.assess(plan)[0].is_protected()
  }
}
