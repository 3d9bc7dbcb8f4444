// At a height of 5 m, this protects whatever is less than 9 m away.
const one_mast = Shield { radius: 25_000, tips: [Point { x: 0, y: 0, z: 18_000 }] }

fn grid_over(
  xs: (Coordinate, Coordinate),
  ys: (Coordinate, Coordinate),
  spacing: SpacingMm,
) -> Grid {
  area = Area { xs: Span { low: xs.0, high: xs.1 }, ys: Span { low: ys.0, high: ys.1 } }
  Grid { top: Top { area, height: 5_000 }, spacing }
}

fn exposed_count(shield: Shield, grid: Grid) -> Int {
  exposed_blocks(shield, grid, grid.whole()).sum(sample_count)
}

test "the far edges are sampled even when the spacing doesn't divide the top" {
  grid = grid_over((0, 2_500), (0, 2_000), 1_000)
  expect sample_count(grid.whole()) == 4 * 3
  expect grid.sample(3, 2) == Point { x: 2_500, y: 2_000, z: 5_000 }
}

test "one exposed corner fails the whole top" {
  grid = grid_over((4_000, 7_000), (3_000, 6_000), 1_000)
  expect exposed_count(one_mast, grid) == 1
  expect not passes(one_mast, grid, grid.whole())
}

test "a top that's just within reach of the mast passes" {
  grid = grid_over((4_000, 7_000), (3_000, 5_600), 1_000)
  expect exposed_count(one_mast, grid) == 0
  expect passes(one_mast, grid, grid.whole())
}

test "the exposed samples are those that are at least 9 m from the mast" {
  var expected = 0
  for x in 2..=40 {
    for y in -6..=6 {
      if x * x + y * y >= 81 { expected += 1 }
    }
  }

  expect exposed_count(one_mast, grid_over((2_000, 40_000), (-6_000, 6_000), 1_000)) == expected
}
