// The points at which a top is tested. They start at its north-west corner and are evenly spaced,
// except that the last column and the last row always lie on its edges.
import ./space { Area, Coordinate, Point, Span }
import ./sphere { RadiusMm, Shield, fits, is_exposed, square, touches }
import ./strike { Top }

part proofs/counting

// The longest span has this many steps at the finest spacing.
const max_index = 40_000

pub type SpacingMm = Int where 100 <= it <= 10_000
pub type Index = Int where 0 <= it <= max_index

pub data Grid { top: Top, spacing: SpacingMm }

// A rectangle of samples, given by the numbers of its columns and rows.
pub type Block = Area
  where it.xs.low >= 0 and it.ys.low >= 0 and it.xs.high <= max_index and it.ys.high <= max_index

fn place(side: Span, spacing: SpacingMm, index: Index) -> Coordinate {
  min(side.low + index * spacing, side.high)
}

fn indexes(side: Span, spacing: SpacingMm) -> Span {
  Span { low: 0, high: side.length().ceil_div(spacing) }
}

// Samples reach both edges, and neighbours are never further apart than the spacing.
pub proof fn samples_span_the_side(side: Span, spacing: SpacingMm, index: Index) {
  claim place(side, spacing, 0) == side.low
  claim place(side, spacing, indexes(side, spacing).high) == side.high
  claim if index < indexes(side, spacing).high {
    0 < place(side, spacing, index + 1) - place(side, spacing, index) <= spacing
  }
}

pub fn Grid.whole(self) -> Block {
  Area { xs: indexes(@top.area.xs, @spacing), ys: indexes(@top.area.ys, @spacing) }
}

pub fn Grid.sample(self, column: Index, row: Index) -> Point {
  Point {
    x: place(@top.area.xs, @spacing, column),
    y: place(@top.area.ys, @spacing, row),
    z: @top.height,
  }
}

// The same goes for a whole top. Every sample is on it, its corners are samples, and no point of
// it is more than half the spacing from a sample, either way.
pub proof fn samples_cover_the_top(grid: Grid, point: Point) {
  require grid.top.has(point)
  claim every column: Index {
    every row: Index { grid.top.has(grid.sample(column, row)) }
  }

  claim grid.part(grid.whole()) == grid.top
  claim any column: Index {
    any row: Index {
      grid.whole().has(column, row) and is_beside(grid.sample(column, row), point, grid.spacing)
    }
  }

  column = nearest_index(grid.top.area.xs, grid.spacing, point.x)
  row = nearest_index(grid.top.area.ys, grid.spacing, point.y)
  prove grid.whole().has(column, row) and is_beside(grid.sample(column, row), point, grid.spacing)
}

spec fn is_beside(sample: Point, point: Point, spacing: SpacingMm) -> Bool {
  2 * (sample.x - point.x).abs() <= spacing and 2 * (sample.y - point.y).abs() <= spacing
}

spec fn nearest_index(side: Span, spacing: SpacingMm, at: Coordinate) -> Index {
  require side.has(at)
  claim indexes(side, spacing).has(result)
    and 2 * (place(side, spacing, result) - at).abs() <= spacing

  (at - side.low + spacing / 2) / spacing
}

pub fn sample_count(block: Block) -> Int { (block.xs.length() + 1) * (block.ys.length() + 1) }

// The part of the top that has the block's outermost samples on its edges.
pub fn Grid.part(self, block: Block) -> Top {
  claim every column: Index {
    every row: Index {
      if block.has(column, row) { result.has(@sample(column, row)) }
    }
  }

  (first, last) = (@sample(block.xs.low, block.ys.low), @sample(block.xs.high, block.ys.high))
  area = Area { xs: Span { low: first.x, high: last.x }, ys: Span { low: first.y, high: last.y } }
  Top { area, height: @top.height }
}

// The top around the block's samples, half way to their neighbours. The last column and the last
// row may be nearer than the spacing.
pub fn Grid.surroundings(self, block: Block) -> Area {
  claim @top.area.has(result.xs.low, result.ys.low)
    and @top.area.has(result.xs.high, result.ys.high)
  claim every column: Index {
    every row: Index {
      if @whole().has(column, row) and @whole().has(block.xs.high, block.ys.high) {
        result.has(@sample(column, row).x, @sample(column, row).y) == block.has(column, row)
      }
    }
  }

  Area {
    xs: around(@top.area.xs, @spacing, block.xs.low, block.xs.high),
    ys: around(@top.area.ys, @spacing, block.ys.low, block.ys.high),
  }
}

fn around(side: Span, spacing: SpacingMm, first: Index, last: Index) -> Span {
  require first <= last
  claim side.has(result.low) and side.has(result.high)
  claim every index: Index {
    if indexes(side, spacing).has(index) and indexes(side, spacing).has(last) {
      result.has(place(side, spacing, index)) == (first <= index <= last)
    }
  }

  (low, high) = (place(side, spacing, first), place(side, spacing, last))
  (previous, next) = (place(side, spacing, max(first - 1, 0)), min(high + spacing, side.high))
  Span { low: low - (low - previous) / 2, high: high + (next - high) / 2 }
}

pub spec fn all_protected(shield: Shield, grid: Grid, block: Block) -> Bool {
  every column: Index {
    every row: Index {
      if block.has(column, row) { not is_exposed(shield, grid.sample(column, row)) }
    }
  }
}

// How many of the block's samples are exposed, counting them one by one.
pub spec fn exposed_in(shield: Shield, grid: Grid, block: Block) -> Int {
  in_columns(shield, grid, block.xs.low, block.xs.high, block.ys.low, block.ys.high)
}

spec fn in_columns(
  shield: Shield,
  grid: Grid,
  west: Index,
  east: Index,
  north: Index,
  south: Index,
) -> Int {
  in_column(shield, grid, east, north, south)
    + if east > west { in_columns(shield, grid, west, east - 1, north, south) } else { 0 }
}

spec fn in_column(shield: Shield, grid: Grid, column: Index, north: Index, south: Index) -> Int {
  Int(is_exposed(shield, grid.sample(column, south)))
    + if south > north { in_column(shield, grid, column, north, south - 1) } else { 0 }
}

// Each exposed sample of the block is in just one of the blocks returned, and no protected one is.
export fn exposed_blocks(shield: Shield, grid: Grid, block: Block) -> List<Block> {
  claim result.is_empty() == all_protected(shield, grid, block)
  claim result.sum(sample_count) == exposed_in(shield, grid, block)
  claim every column: Index {
    every row: Index {
      result.count(found => found.has(column, row))
        == if block.has(column, row) and is_exposed(shield, grid.sample(column, row)) {
          1
        } else {
          0
        }
    }
  }

  subdivide(shield, grid, block, none)
}

// `known` is a sphere that was found nearby, which saves a search if it takes in this whole block.
fn subdivide(shield: Shield, grid: Grid, block: Block, known: Point?) -> List<Block> {
  proved require if known is some(centre) { fits(shield, centre) }
  claim result.is_empty() == all_protected(shield, grid, block)
  claim result.sum(sample_count) == exposed_in(shield, grid, block)
  claim every column: Index {
    every row: Index {
      result.count(found => found.has(column, row))
        == if block.has(column, row) and is_exposed(shield, grid.sample(column, row)) {
          1
        } else {
          0
        }
    }
  }

  proof count_if_alike(shield, grid, block)
  part = grid.part(block)
  if known is some(nearby) and strike.engulfs(shield.radius, nearby, part) { return [block] }
  if strike.is_in_the_open(shield, part) { return [block] }

  centre = strike.find(shield, part) else return []
  if block.is_single() or strike.engulfs(shield.radius, centre, part) { return [block] }

  (one, other) = block.halves()
  proof halves_add_up(shield, grid, block)
  subdivide(shield, grid, one, centre) + subdivide(shield, grid, other, centre)
}

// This is quicker than `exposed_blocks`, since it stops at the first exposed sample.
export fn passes(shield: Shield, grid: Grid, block: Block) -> Bool {
  claim result == all_protected(shield, grid, block)

  if strike.find(shield, grid.part(block)) is none { return true }
  if block.is_single() { return false }

  (one, other) = block.halves()
  passes(shield, grid, one) and passes(shield, grid, other)
}
