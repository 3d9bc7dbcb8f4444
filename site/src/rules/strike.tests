fn spot(x: Coordinate, y: Coordinate, height: Height) -> Top {
  Top { area: Area { xs: Span.at(x), ys: Span.at(y) }, height }
}

fn is_struck(shield: Shield, top: Top) -> Bool { find(shield, top) is not none }

fn one_mast(radius: Radius, height: Height) -> Shield {
  Shield { radius, tips: [Point { x: 0, y: 0, z: height }] }
}

test "with no masts, even the ground is exposed" {
  expect is_struck(Shield { radius: 30_000, tips: [] }, spot(0, 0, 0))
}

// The textbook distance is √(h(2r − h)) − √(z(2r − z)), which here is 24 m − 15 m.
test "one mast protects as far as the textbook says, and a graze counts as a touch" {
  shield = one_mast(25_000, 18_000)
  expect not is_struck(shield, spot(8_999, 0, 5_000))
  expect is_struck(shield, spot(9_000, 0, 5_000))
}

test "a mast gains nothing by being taller than the sphere's radius" {
  shield = one_mast(25_000, each(25_000, 60_000))
  expect not is_struck(shield, spot(0, 9_999, 5_000))
  expect is_struck(shield, spot(0, 10_000, 5_000))
  expect is_struck(shield, spot(0, 1_000, 26_000))
}

// The tips are 25 m from the middle, so the centre rests 60 m above them and the sphere sags 5 m.
test "four masts hold the sphere up between them" {
  corners = [(0, 0), (40_000, 0), (0, 30_000), (40_000, 30_000)]
  shield = Shield { radius: 65_000, tips: corners.map(((x, y)) => Point { x, y, z: 15_000 }) }
  expect not is_struck(shield, spot(20_000, 15_000, 9_999))
  expect find(shield, spot(20_000, 15_000, 10_000)) == Point { x: 20_000, y: 15_000, z: 75_000 }
}

test "a top is struck if any part of it is" {
  shield = one_mast(25_000, 18_000)
  strip = Area { xs: Span { low: 2_000, high: 8_900 }, ys: Span.at(0) }
  expect not is_struck(shield, Top { area: strip, height: 5_000 })
  expect is_struck(shield, Top { area: strip.widened(100), height: 5_000 })
}
