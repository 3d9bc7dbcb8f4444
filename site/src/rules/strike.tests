import random

fn spot(x: Coordinate, y: Coordinate, height: HeightMm) -> Top {
  Top { area: Area { xs: Span.at(x), ys: Span.at(y) }, height }
}

fn is_struck(shield: Shield, top: Top) -> Bool { find(shield, top) is not none }

fn one_mast(radius: RadiusMm, height: HeightMm) -> Shield {
  Shield { radius, tips: [Point { x: 0, y: 0, z: height }] }
}

test "with no masts, even the ground is exposed" {
  expect is_struck(Shield { radius: 30_000, tips: [] }, spot(0, 0, 0))
}

// The textbook distance is √(h(2r − h)) − √(z(2r − z)), which here is 24 m − 15 m.
test "one mast protects as far as the textbook says, and a graze counts as a touch" {
  shield = one_mast(25_000, 18_000)
  expect not is_struck(shield, spot(8_999, 0, 5_000))
  expect is_struck(shield, spot(9_000, 0, 5_000))
}

test "a mast gains nothing by being taller than the sphere's radius" {
  shield = one_mast(25_000, each(25_000, 60_000))
  expect not is_struck(shield, spot(0, 9_999, 5_000))
  expect is_struck(shield, spot(0, 10_000, 5_000))
  expect is_struck(shield, spot(0, 1_000, 26_000))
}

// The tips are 25 m from the middle, so the centre rests 60 m above them and the sphere sags 5 m.
test "four masts hold the sphere up between them" {
  corners = [(0, 0), (40_000, 0), (0, 30_000), (40_000, 30_000)]
  shield = Shield { radius: 65_000, tips: corners.map(((x, y)) => Point { x, y, z: 15_000 }) }
  expect not is_struck(shield, spot(20_000, 15_000, 9_999))
  expect find(shield, spot(20_000, 15_000, 10_000)) == Point { x: 20_000, y: 15_000, z: 75_000 }
}

test "a top is struck if any part of it is" {
  shield = one_mast(25_000, 18_000)
  strip = Area { xs: Span { low: 2_000, high: 8_900 }, ys: Span.at(0) }
  expect not is_struck(shield, Top { area: strip, height: 5_000 })
  expect is_struck(shield, Top { area: strip.widened(100), height: 5_000 })
}

fn with_wires(radius: RadiusMm, strands: [Strand]) -> Shield {
  Shield { radius, tips: [], strands }
}

// It's 50 m long, and runs on a 3-4-5 slope.
const slanting = Strand { start: Point { x: 0, y: 0, z: 18_000 }, east: 400, south: 300 }

// As for a mast, that's 9 m. The places are beside its middle, on each side, and beyond each end.
test "a wire protects as far as a mast's tip does, all along" {
  shield = with_wires(25_000, [slanting])
  (x, y, east, south) =
    each((20_000, 15_000, -3, 4), (20_000, 15_000, 3, -4), (0, 0, -4, -3), (40_000, 30_000, 5, 0))
  expect not is_struck(shield, spot(x + 1_799 * east, y + 1_799 * south, 5_000))
  expect is_struck(shield, spot(x + 1_800 * east, y + 1_800 * south, 5_000))
}

// The wires are 7 m from the middle, so the centre rests 24 m above them and the sphere sags 1 m.
test "two wires hold the sphere up between them" {
  other = Strand { ..slanting, start: Point { x: -8_400, y: 11_200, z: 18_000 } }
  shield = with_wires(25_000, [slanting, other])
  expect not is_struck(shield, spot(15_800, 20_600, 16_999))
  expect is_struck(shield, spot(15_800, 20_600, 17_000))
}

// A row of masts, 0.1 m apart at most, sags by under 1 mm between its tips. Each tip is rounded to
// a millimetre, so the row is tried 2 cm lower and 2 cm higher than the wire.
fn as_masts(strand: Strand, lift: Int) -> List<Point> {
  count = strand.east.abs() + strand.south.abs()
  List.filled_by(count + 1, i => Point {
    x: strand.start.x + 100 * strand.east * i / count,
    y: strand.start.y + 100 * strand.south * i / count,
    z: strand.start.z + lift,
  })
}

test "a wire gives the verdicts that a close row of masts would" (seed: u64) {
  set_time_limit(120s)
  var rng = random.new(seed)
  strands = List.filled_by(1 + rng.below(2), _ => Strand {
    start: Point { x: 100 * rng.below(100), y: 100 * rng.below(100), z: 100 * rng.below(150) },
    east: (1 + rng.below(100)) * [-1, 1][rng.below(2)],
    south: rng.below(201) - 100,
  })

  (x, y) = (rng.below(15_000), rng.below(15_000))
  area = Area { xs: Span { low: x, high: x + rng.below(2_000) }, ys: Span.at(y) }
  top = Top { area, height: rng.below(9_000) }
  lift = if is_struck(with_wires(20_000, strands), top) { -20 } else { 20 }
  row = Shield { radius: 20_000, tips: strands.flat_map(it => as_masts(it, lift)) }
  expect is_struck(row, top) == (lift < 0)
}

// The sphere misses the top by under 2 mm, all along 290 m. Cut into squares, that would take
// about a million patches on each side of the wire, for each of these searches.
test "a long top that's only just protected by a wire is searched in strips" {
  wire = Strand { start: Point { x: 0, y: 0, z: 18_000 }, east: 3_000, south: 0 }
  for shorter in 0..200 {
    area = Area {
      xs: Span { low: 0, high: 290_000 - shorter },
      ys: Span { low: -8_999, high: 8_999 },
    }

    expect not is_struck(with_wires(25_000, [wire]), Top { area, height: 5_000 })
  }
}

test "the longest wires and the largest sphere don't overflow, from any corner of the site" {
  (x, y, east, south) = each((0, 0, 3_000, 3_000), (300_000, 0, -3_000, 3_000), (0, 0, 3_000, 1))
  shield = with_wires(100_000, [Strand { start: Point { x, y, z: 60_000 }, east, south }])
  side = Span { low: 0, high: 300_000 }
  expect is_struck(shield, Top { area: Area { xs: side, ys: side }, height: 0 })
  expect is_struck(shield, spot(each(0, 300_000), each(0, 300_000), 60_000))
}
