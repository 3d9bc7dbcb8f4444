import ../rules/metres { Metres }
import ../rules/plans { Plan }
import ../rules/space { Area, Span }
import ../rules/strike { Top }
import ../rules/yards { mast, one_mast_yard, yard }

fn over(plan: Plan) -> Canopy { Canopy(plan.masts(), plan.radius) }

test "one mast's canopy follows the textbook's arc down to the ground" {
  (distance, height) = each((4.0, 10.0), (9.0, 5.0), (17.0, 1.0), (24.0, 0.0), (50.0, 0.0))
  expect over(one_mast_yard())
    .height_at(Vector { x: 30.0 + distance, y: 30.0 })
    .is_near(height, 0.001)
}

test "the sphere drops down a shaft between tall masts that it only just fits" {
  plan = yard([
    mast(1, 10.0, 10.0, 40.0), mast(2, 50.0, 10.0, 40.0), mast(3, 10.0, 40.0, 40.0),
    mast(4, 50.0, 40.0, 40.0),
  ])
  (ball, height) = over(plan).lowest_over(Vector { x: 37.0, y: 25.0 })
  expect height.is_near(1.0, 0.001)
  expect over(plan).is_grounded(ball) and over(plan).masts_touching(ball).size == 4
}

type Whole = Int where 1 <= it <= 59

fn whole(length: Whole) -> Metres { Metres.units(length * 10) }

fn is_struck(plan: Plan, x: Whole, y: Whole, height: F64) -> Bool {
  area = Area { xs: Span.at(x * 1000), ys: Span.at(y * 1000) }
  strike.find(plan.shield(), Top { area, height: (height * 1000.0).to_int_clamped(0, 100_000) })
    is not none
}

fn is_in_zone(canopy: Canopy, at: Vector, height: F64) -> Bool {
  canopy.ground_cover().any(circle => (circle.at - at).length() < circle.radius)
    and not canopy.cuts_at(height).any(circle => (circle.at - at).length() < circle.radius)
}

// The two share no code, so this checks the definitions behind the proofs as well as the drawings.
test "the drawn canopy is within 5 cm of what the proved search finds" (
  masts: List<(Whole, Whole, Whole)>,
  x: Whole,
  y: Whole,
) {
  var plan = yard([])
  for i, (east, south, height) in masts[..min(masts.size, 8)] {
    piece = mast(i + 1, whole(east), whole(south), Metres.units(height * 6))
    if plan.objection(piece) is none { plan.put(piece) }
  }

  at = Vector { x: F64(x), y: F64(y) }

  // The canopy is a spike along a mast itself, and has no one height there.
  if plan.masts().any(piece => centre_of(piece) == at) { return }
  canopy = over(plan)
  (above, below) = (canopy.height_at(at) + 0.05, canopy.height_at(at) - 0.05)
  expect is_struck(plan, x, y, above) and not is_in_zone(canopy, at, above)
  if below >= 0.0 {
    expect not is_struck(plan, x, y, below) and is_in_zone(canopy, at, below)
  }
}
