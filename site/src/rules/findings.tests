import random
import ./yards { coarsely_sampled_yard, item, mast, one_mast_yard, yard }

test "each item gets a verdict, a count of samples and a margin" {
  found = assess(one_mast_yard())
  expect found.map(it => it.item.name) == ["T2", "T3", "T4"]
  expect found.map(it => it.is_protected()) == [true, false, false]
  expect found.map(it => (it.exposed_samples(), it.samples())) == [(0, 21), (3, 9), (9, 9)]
  expect found.map(it => it.margin()) == [some(3.7), some(-0.8), none]
  expect not found.any(it => it.is_touched_between_samples)
}

test "masts and roads aren't equipment" {
  expect assess(yard([mast(1, 5.0, 5.0, 18.0), Piece(2, "Road", :road, 50.0, 30.0)])).is_empty()
}

test "tall equipment doesn't shelter its neighbours" {
  found = assess(yard([item(1, 50.0, 30.0, 20.0, 20.0, 20.0), item(2, 50.0, 30.0, 1.0, 1.0, 1.0)]))
  expect found.map(it => it.is_protected()) == [false, false]
}

test "a touch that falls between coarse samples is pointed out, and finer samples catch it" {
  var plan = coarsely_sampled_yard()
  expect assess(plan)[0].is_protected() and assess(plan)[0].is_touched_between_samples
  plan.spacing = 0.5
  expect not assess(plan)[0].is_protected()
}

test "a large top that's far from any mast is judged and shaded in a few patches" {
  var plan = yard([mast(1, 5.0, 5.0, 18.0), item(2, 60.0, 30.0, 30.0, 20.0, 8.0)])
  plan.spacing = 0.1
  finding = assess(plan)[0]
  expect finding.exposed_samples() == 301 * 201
  expect finding.exposed.size <= 10
}

// Only the edge of what's exposed has to be followed sample by sample. Each mast adds at most about
// four sides' worth of edge, and halving leaves a few patches beside each sample of it.
test "the patches grow with a top's sides, and not with its area" (seed: u64) {
  var rng = random.new(seed)
  side = Metres.units(200 + rng.below(200))
  height = Metres.units([0, 1, rng.below(150), rng.below(601)][rng.below(4)])
  var plan = yard([item(1, 50.0, 30.0, side, side, height)])
  plan.radius = Metres.units(100 + rng.below(901))
  plan.spacing = 0.1
  for id in 2..2 + rng.below(5) {
    (x, y) = (Metres.units(200 + rng.below(600)), Metres.units(10 + rng.below(580)))
    piece = mast(id, x, y, Metres.units(rng.below(601)))
    if plan.objection(piece) is none { plan.put(piece) }
  }

  expect assess(plan)[0].exposed.size <= 1 + 20 * side.units * plan.masts().size
}
