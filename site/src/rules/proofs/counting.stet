// Adding up whole blocks gives the same total as counting the exposed samples one by one.
part of sampling

spec fn all_are(shield: Shield, grid: Grid, block: Block, exposed: Bool) -> Bool {
  every column: Index {
    every row: Index {
      if block.has(column, row) { is_exposed(shield, grid.sample(column, row)) == exposed }
    }
  }
}

proof fn count_if_alike(shield: Shield, grid: Grid, block: Block) {
  claim if all_are(shield, grid, block, false) { exposed_in(shield, grid, block) == 0 }
  claim if all_are(shield, grid, block, true) {
    exposed_in(shield, grid, block) == sample_count(block)
  }

  if all_are(shield, grid, block, false) {
    columns_alike(shield, grid, block, block.xs.high, false)
  }

  // This is why a block that one sphere engulfs can be counted by its area.
  if all_are(shield, grid, block, true) { columns_alike(shield, grid, block, block.xs.high, true) }
}

proof fn columns_alike(shield: Shield, grid: Grid, block: Block, east: Index, exposed: Bool) {
  require all_are(shield, grid, block, exposed) and block.xs.has(east)
  claim in_columns(shield, grid, block.xs.low, east, block.ys.low, block.ys.high)
    == if exposed { (east - block.xs.low + 1) * (block.ys.length() + 1) } else { 0 }

  column_alike(shield, grid, block, east, block.ys.high, exposed)
  if east > block.xs.low { columns_alike(shield, grid, block, east - 1, exposed) }
}

proof fn column_alike(
  shield: Shield,
  grid: Grid,
  block: Block,
  column: Index,
  south: Index,
  exposed: Bool,
) {
  require all_are(shield, grid, block, exposed) and block.has(column, south)
  claim in_column(shield, grid, column, block.ys.low, south)
    == if exposed { south - block.ys.low + 1 } else { 0 }

  if south > block.ys.low {
    column_alike(shield, grid, block, column, south - 1, exposed)
  }
}

proof fn halves_add_up(shield: Shield, grid: Grid, block: Block) {
  require not block.is_single()
  claim exposed_in(shield, grid, block)
    == exposed_in(shield, grid, block.halves().0) + exposed_in(shield, grid, block.halves().1)

  if block.xs.length() >= block.ys.length() {
    split_west_from_east(shield, grid, block, block.halves().0.xs.high, block.xs.high)
  } else {
    split_north_from_south(shield, grid, block, block.halves().0.ys.high, block.xs.high)
  }
}

proof fn split_west_from_east(shield: Shield, grid: Grid, block: Block, cut: Index, east: Index) {
  require block.xs.low <= cut < east
  claim in_columns(shield, grid, block.xs.low, east, block.ys.low, block.ys.high)
    == in_columns(shield, grid, block.xs.low, cut, block.ys.low, block.ys.high)
      + in_columns(shield, grid, cut + 1, east, block.ys.low, block.ys.high)

  if east > cut + 1 { split_west_from_east(shield, grid, block, cut, east - 1) }
}

proof fn split_north_from_south(shield: Shield, grid: Grid, block: Block, cut: Index, east: Index) {
  require block.ys.low <= cut < block.ys.high
  claim in_columns(shield, grid, block.xs.low, east, block.ys.low, block.ys.high)
    == in_columns(shield, grid, block.xs.low, east, block.ys.low, cut)
      + in_columns(shield, grid, block.xs.low, east, cut + 1, block.ys.high)

  split_column(shield, grid, east, block.ys.low, cut, block.ys.high)
  if east > block.xs.low { split_north_from_south(shield, grid, block, cut, east - 1) }
}

proof fn split_column(
  shield: Shield,
  grid: Grid,
  column: Index,
  north: Index,
  cut: Index,
  south: Index,
) {
  require north <= cut < south
  claim in_column(shield, grid, column, north, south)
    == in_column(shield, grid, column, north, cut) + in_column(shield, grid, column, cut + 1, south)

  if south > cut + 1 { split_column(shield, grid, column, north, cut, south - 1) }
}
