import math { tau }
import random
import ../rules/metres { Metres, millimetres, snap }
import ../rules/pieces { Height, Id, Position }
import ../rules/plans { Plan }
import ../rules/space { Area, Span }
import ../rules/strike { Top }
import ../rules/wires { Wire }
import ../rules/yards {
  largest_yard, mast, one_mast_yard, one_wire_yard, strung, two_wire_yard, yard,
}
import ./vector { at_angle }

fn over(plan: Plan) -> Canopy {
  Canopy(plan.masts(), plan.radius, wires: cables.counted(plan))
}

test "one mast's canopy follows the textbook's arc down to the ground" {
  (distance, height) = each((4.0, 10.0), (9.0, 5.0), (17.0, 1.0), (24.0, 0.0), (50.0, 0.0))
  expect over(one_mast_yard())
    .height_at(Vector { x: 30.0 + distance, y: 30.0 })
    .is_near(height, 0.001)
}

test "the sphere drops down a shaft between tall masts that it only just fits" {
  plan = yard([
    mast(1, 10.0, 10.0, 40.0), mast(2, 50.0, 10.0, 40.0), mast(3, 10.0, 40.0, 40.0),
    mast(4, 50.0, 40.0, 40.0),
  ])
  (ball, height) = over(plan).lowest_over(Vector { x: 37.0, y: 25.0 })
  expect height.is_near(1.0, 0.001)
  expect over(plan).is_grounded(ball) and over(plan).masts_touching(ball).size == 4
}

type Whole = Int where 1 <= it <= 59

fn whole(length: Whole) -> Metres { Metres.units(length * 10) }

fn spot_at(x: Position, y: Position) -> Area {
  Area { xs: Span.at(millimetres(x)), ys: Span.at(millimetres(y)) }
}

// Whether the proved search finds any of the area exposed at this height.
fn is_struck(plan: Plan, area: Area, height: F64) -> Bool {
  top = Top { area, height: (height * 1000.0).to_int_clamped(0, 100_000) }
  strike.find(plan.shield(), top) is not none
}

// It has to be to the left of each side, so this also checks which way the corners go.
fn is_inside(corners: [Vector], at: Vector) -> Bool {
  for i, corner in corners {
    side = corners[(i + 1) % corners.size] - corner
    if side.quarter_turned().dot(at - corner) > 0.000000001 { return false }
  }

  true
}

fn is_in(region: Region, at: Vector) -> Bool {
  region.circles.any(circle => (circle.at - at).length() < circle.radius)
    or region.strips.any(corners => is_inside(corners, at))
}

fn is_in_zone(canopy: Canopy, at: Vector, height: F64) -> Bool {
  is_in(canopy.protected_ground(), at) and not is_in(canopy.cuts_at(height), at)
}

// The two share no code, so this checks the definitions behind the proofs as well as the drawings.
test "the drawn canopy is within 5 cm of what the proved search finds" (
  masts: List<(Whole, Whole, Whole)>,
  x: Whole,
  y: Whole,
) {
  var plan = yard([])
  for i, (east, south, height) in masts[..min(masts.size, 8)] {
    piece = mast(i + 1, whole(east), whole(south), Metres.units(height * 6))
    if plan.objection(piece) is none { plan.put(piece) }
  }

  (at, spot) = (Vector { x: F64(x), y: F64(y) }, spot_at(whole(x), whole(y)))

  // The canopy is a spike along a mast itself, and has no one height there.
  if plan.masts().any(piece => centre_of(piece) == at) { return }
  canopy = over(plan)
  (above, below) = (canopy.height_at(at) + 0.05, canopy.height_at(at) - 0.05)
  expect is_struck(plan, spot, above) and not is_in_zone(canopy, at, above)
  if below >= 0.0 {
    expect not is_struck(plan, spot, below) and is_in_zone(canopy, at, below)
  }
}

// The largest site, with each of these masts that there's room for.
fn under(radius: Radius, masts: [(Position, Position, Height)]) -> Plan {
  var plan = largest_yard()
  plan.radius = radius
  for i, (x, y, height) in masts {
    piece = mast(i + 1, x, y, height)
    if plan.objection(piece) is none { plan.put(piece) }
  }

  plan
}

// Whether the section and the zone are within 5 cm of what the proved search finds at a place.
//
// Beside a mast that's as tall as the radius, the canopy is a sheer wall. The search's own steps of
// 1 mm are then worth metres of height, so the two may also be 5 mm apart each way on the plan.
fn agrees_at(plan: Plan, canopy: Canopy, x: Position, y: Position) -> Bool {
  drift = if plan.masts().any(it => it.height >= plan.radius) { 5 } else { 0 }
  at = Vector { x: to_float(x), y: to_float(y) }
  spot = spot_at(x, y)
  shifts = [-drift, 0, drift].map(it => F64(it) / 1000.0)
  nearby = shifts.flat_map(east => shifts.map(south => at + Vector { x: east, y: south }))
  lowest = nearby.map(it => canopy.height_at(it)).min() else panic("there are nine places")
  drawn = canopy.height_at(at)

  // Along a wire, the zone is drawn from fewer spheres than the section, so its wall may shift too.
  zone_places: List<Vector> = if plan.wires.is_empty() or drift == 0 { [at] } else { nearby }

  is_struck(plan, spot.widened(drift), drawn + 0.05)
    and zone_places.any(it => not is_in_zone(canopy, it, drawn + 0.05))
    and (lowest < 0.05 or not is_struck(plan, spot, lowest - 0.05))
    and (drawn < 0.05 or is_in_zone(canopy, at, drawn - 0.05))
}

// Tries the middle of the masts, and for each of them a place beside it, one on the way to another,
// and one anywhere within a radius.
fn expect_agreement(plan: Plan, edit rng: random.Rng) {
  (masts, canopy) = (plan.masts(), over(plan))
  var places: List<(Int, Int)> = [
    (masts.sum(it => it.x.units) / masts.size, masts.sum(it => it.y.units) / masts.size),
  ]
  for one in masts {
    (x, y, other) = (one.x.units, one.y.units, masts[rng.below(masts.size)])
    for (east, south, reach) in [
      (x, y, 10),
      ((x + other.x.units) / 2, (y + other.y.units) / 2, 30),
      (x, y, plan.radius.units),
    ] {
      places.push((east - reach + rng.below(2 * reach), south - reach + rng.below(2 * reach)))
    }
  }

  for (east, south) in places {
    x = Position.of(Metres.units(east)) else continue
    y = Position.of(Metres.units(south)) else continue
    if masts.any(it => it.x == x and it.y == y) { continue }
    expect agrees_at(plan, canopy, x, y)
  }
}

// The four protection levels, and the least and the greatest radius that can be typed.
const tried_radii: List<Radius> = [20.0, 30.0, 45.0, 60.0, 10.0, 100.0]

test "the drawings agree with the search at each level, with masts of any height" (seed: u64) {
  set_time_limit(120s)
  var rng = random.new(seed)
  for radius in tried_radii {
    spread = radius.units * (1 + rng.below(5)) / 2
    var masts = List<(Position, Position, Height)>()
    for _ in 0..=rng.below(8) {
      (x, y) = (Metres.units(10 + rng.below(spread)), Metres.units(10 + rng.below(spread)))
      masts.push((x, y, Metres.units(rng.below(601))))
    }

    expect_agreement(under(radius, masts), edit rng)
  }
}

// Scattered masts seldom hold the sphere on more than three tips at nearly the same time.
test "the drawings agree with the search at each level, inside a rough ring of masts" (seed: u64) {
  set_time_limit(120s)
  var rng = random.new(seed)
  for radius in tried_radii {
    (count, height) = (5 + rng.below(4), Metres.units(rng.below(601)))
    size = to_float(radius) * (0.2 + 0.8 * rng.float())
    var masts = List<(Position, Position, Height)>()
    for i in 0..count {
      at = Vector { x: 150.0, y: 150.0 }
        + at_angle(tau * F64(i) / F64(count)) * (size + 0.5 * rng.float())
      masts.push((snap(at.x, 0.1, 300.0), snap(at.y, 0.1, 300.0), height))
    }

    expect_agreement(under(radius, masts), edit rng)
  }
}

// Three tips are 36 m from the middle, and the other three a little further. The centre rests
// √(60² − 36²) = 48 m above the three, so the sphere sags 12 m.
test "the sphere settles into the hollow of a ring of masts" {
  plan = under(60.0, [
    (86.0, 50.0, 20.0), (28.4, 78.8, 20.0), (28.4, 21.2, 20.0),
    (13.8, 50.0, 20.0), (68.1, 81.4, 20.0), (68.1, 18.6, 20.0),
  ])
  (ball, height) = over(plan).lowest_over(Vector { x: 66.8, y: 50.0 })
  expect (ball.at - Vector { x: 50.0, y: 50.0 }).length() < 0.001

  // At 16.8 m from the middle, its underside is √(60² − 16.8²) = 57.6 m below its centre.
  expect height.is_near(10.4, 0.001)
}

test "the sphere is followed down as it rolls off a tip, while it leans on a taller mast" {
  plan = under(30.0, [(14.0, 12.0, 49.0), (2.0, 9.0, 31.0), (12.0, 7.0, 38.0)])
  expect agrees_at(plan, over(plan), 10.1, 10.4)
}

test "the sphere is followed into the notch between two tips, while it leans on a taller mast" {
  plan = under(20.0, [(39.0, 4.0, 35.0), (29.0, 30.0, 24.0), (2.0, 19.0, 37.0), (18.0, 7.0, 15.0)])
  expect agrees_at(plan, over(plan), 25.9, 14.5)
}

// At 13.4 m the sphere stands off √(13.4 × 46.6) = 24.989 m.
test "a wire's canopy follows the same arc all along it" {
  (aside, height) = each((0.0, 13.4), (2.0, 10.725), (-10.0, 4.013), (25.0, 0.0))
  canopy = over(one_wire_yard())
  for x in [31.3, 50.0, 66.6] {
    expect canopy.height_at(Vector { x, y: 30.0 + aside }).is_near(height, 0.001)
  }
}

test "the sphere sags between two wires, and rests on both" {
  canopy = over(two_wire_yard())
  (ball, height) = canopy.lowest_over(Vector { x: each(33.3, 50.0), y: 30.0 })
  expect height.is_near(15.0 - 30.0 + 800.0.sqrt(), 0.000001)
  expect canopy.wires_touching(ball).map(it => it.name) == ["W1", "W2"]
  expect canopy.masts_touching(ball).is_empty() and not canopy.is_grounded(ball)
}

// Up to six wires, which may cross. About half are left as they're strung.
fn with_some_wires(take plan: Plan, edit rng: random.Rng) -> Plan {
  var pairs = List<(Id, Id)>()
  for i, one in plan.masts() {
    for other in plan.masts()[..i] { pairs.push((one.id, other.id)) }
  }

  rng.shuffle(edit pairs)
  plan = strung(plan, pairs[..min(pairs.size, 1 + rng.below(6))])
  for wire in copy plan.wires {
    if rng.below(2) == 0 { continue }
    height: Height =
      Metres.units(wire.height.units - rng.below(2) * rng.below(wire.height.units + 1))
    plan.put_wire(Wire { ..wire, height, sag: 0.0 })
  }

  plan
}

// Masts on a coarse grid give wires that are parallel, or overlap, or are very nearly parallel.
test "the drawings agree with the search under wires, however they run" (seed: u64) {
  set_time_limit(120s)
  var rng = random.new(seed)
  radius = tried_radii[rng.below(tried_radii.size)]
  pitch = radius.units * (1 + rng.below(4)) / 5
  (jitter, usual) = ([1, 2, pitch][rng.below(3)], Metres.units(rng.below(601)))
  var masts = List<(Position, Position, Height)>()
  for _ in 0..2 + rng.below(6) {
    x = Metres.units(10 + pitch * rng.below(3) + rng.below(jitter))
    y = Metres.units(10 + pitch * rng.below(3) + rng.below(jitter))
    masts.push((x, y, [usual, Metres.units(rng.below(601))][rng.below(2)]))
  }

  expect_agreement(with_some_wires(under(radius, masts), edit rng), edit rng)
}
