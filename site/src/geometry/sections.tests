import random
import ../rules/findings { assess }
import ../rules/metres { Metres }
import ../rules/plans { Radius }
import ../rules/yards { largest_yard, mast, one_mast_yard, strung }
import ./cables

// This runs back through T3's far corner to M1 and beyond, on a 3-4-5 slope.
fn slanting() -> Segment {
  cut_along(Line { from: Spot { x: 46.0, y: 42.0 }, to: Spot { x: 28.4, y: 28.8 } })
}

test "a slanting line crosses only what lies between its ends" {
  [crossed] = crossings(slanting(), assess(one_mast_yard())) else panic("it should cross one item")
  expect crossed.item.name == "T3"
  expect crossed.stretch.from.is_near(10.0, 0.001) and crossed.stretch.to.is_near(12.5, 0.001)
  expect crossed.exposed.all(it => 9.999 < it.from and it.to < 10.9)
    and not crossed.exposed.is_empty()
}

test "the profile reaches the tip of a mast that's on the line" {
  plan = one_mast_yard()
  peak = profile(slanting(), Canopy(plan.masts(), plan.radius)).max_by(it => it.y)
    else panic("it's empty")
  expect peak.x.is_near(20.0, 0.001) and peak.y.is_near(18.0, 0.001)
}

// The height of the drawn line, which runs straight from each point of the profile to the next.
fn drawn_at(points: [Vector], distance: F64) -> F64 {
  next = points.find_where(it => it.x > distance) else panic("that's beyond the line")
  (from, to) = (points[next - 1], points[next])
  from.y + (to.y - from.y) * (distance - from.x) / (to.x - from.x)
}

// At 0.4 m from the mast, the sphere's underside is 20 − √(20² − 19.6²) = 16.02 m up.
test "a long section follows the steep canopy beside a tall mast" {
  cut = cut_along(Line { from: Spot { x: 0.0, y: 150.0 }, to: Spot { x: 300.0, y: 150.0 } })
  points = profile(cut, Canopy([mast(1, 150.0, 150.0, 30.0)], 20.0))
  expect drawn_at(points, 150.4).is_near(16.02, 0.05)
}

// canopy.tests compares the canopy with the proved search, and this compares the drawn line with
// the canopy. As there, a sheer wall may be drawn 5 mm to one side.
test "all along a section, the drawn line is within 5 cm of the canopy" (seed: u64) {
  set_time_limit(120s)
  var rng = random.new(seed)
  radius: Radius = Metres.units(100 + rng.below(501))
  var masts = List<Piece>()
  for id in 1..=1 + rng.below(4) {
    (x, y) = (1000 + 250 * id + rng.below(230), 1500 + [0, rng.below(200) - 100][rng.below(2)])
    masts.push(mast(id, Metres.units(x), Metres.units(y), Metres.units(rng.below(601))))
  }

  slant = Metres.units([0, rng.below(300)][rng.below(2)])
  cut = cut_along(Line {
    from: Spot { x: 0.0, y: 150.0 - slant },
    to: Spot { x: 300.0, y: 150.0 + slant },
  })

  expect_close_profile(cut, Canopy(masts, radius), edit rng)
}

test "the drawn line is as close where it passes under wires, or along them" (seed: u64) {
  set_time_limit(120s)
  var rng = random.new(seed)
  var plan = largest_yard()
  plan.radius = Metres.units(100 + rng.below(501))
  for id in 1..=3 {
    (x, y) = (1000 + 250 * id + rng.below(230), 1500 + [0, rng.below(800) - 400][rng.below(2)])
    plan.put(mast(id, Metres.units(x), Metres.units(y), Metres.units(rng.below(601))))
  }

  plan = strung(plan, [(1, 2), (2, 3), (1, 3)])
  cut = cut_along(Line { from: Spot { x: 0.0, y: 150.0 }, to: Spot { x: 300.0, y: 150.0 } })
  expect_close_profile(
    cut,
    Canopy(plan.masts(), plan.radius, wires: cables.counted(plan)),
    edit rng,
  )
}

fn expect_close_profile(cut: Segment, canopy: Canopy, edit rng: random.Rng) {
  points = profile(cut, canopy)
  for i in 1..points.size {
    distance = points[i - 1].x + (points[i].x - points[i - 1].x) * rng.float()
    (near, far) = (distance - 0.005, distance + 0.005)
    nearby = [near, max(near, points[i - 1].x), distance, min(points[i].x, far), far].map(
      it => canopy.height_at(cut.at(it))
    )
    drawn = drawn_at(points, distance)
    expect nearby.any(it => drawn <= it + 0.05) and nearby.any(it => drawn >= it - 0.05)
  }
}

// The line runs east from (10, 30) for 40 m.
fn met_at(from: (F64, F64), to: (F64, F64)) -> (F64, F64)? {
  cut = cut_along(Line { from: Spot { x: 10.0, y: 30.0 }, to: Spot { x: 50.0, y: 30.0 } })
  wire = Segment(Vector { x: from.0, y: from.1 }, Vector { x: to.0, y: to.1 })
  meeting(cut, wire).map(it => (it.from.round_to(3), it.to.round_to(3)))
}

test "a line meets a wire that it crosses, even at an end of either" {
  expect met_at((20.0, 20.0), (40.0, 60.0)) == (15.0, 15.0)
  expect met_at((23.3, 7.1), (20.0, 30.0)) == (10.0, 10.0)
  expect met_at((50.0, 40.0), (50.0, 20.0)) == (40.0, 40.0)
  expect met_at((50.1, 40.0), (50.1, 20.0)) is none and met_at((20.0, 9.0), (20.0, 29.9)) is none
}

test "a line runs along a wire for as long as that's within a metre" {
  expect met_at((90.0, 30.0), (20.0, 30.0)) == (10.0, 40.0)
  expect met_at((0.0, 31.0), (30.0, 31.0)) == (0.0, 20.0)
  expect met_at((20.0, 30.0), (80.0, 33.0)) == (10.0, 30.0)
  expect met_at((0.0, 31.1), (30.0, 31.1)) is none and met_at((60.0, 30.0), (90.0, 30.0)) is none
}
