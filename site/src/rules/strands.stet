// A wire as the sphere meets it: straight and level. wires.stet compares a wire's three forms.
import ./space { Area, Coordinate, Point, Span }
import ./sphere { square }

part proofs/distances

// Masts stand on whole tenths of a metre. A wire's run is counted in those, which keeps the squares
// here small.
pub const step = 100

pub type Run = Int where -3_000 <= it <= 3_000

// It goes from `start`, so many steps east and south.
pub data Strand { start: Point, east: Run, south: Run } where east != 0 or south != 0

// The square of its length in steps. `along`, `across` and `overshoot` are in millimetres times
// that length, so that they're whole numbers.
pub fn Strand.scale(self) -> Int {
  claim result > 0

  @east * @east + @south * @south
}

pub fn Strand.along(self, x: Coordinate, y: Coordinate) -> Int {
  (x - @start.x) * @east + (y - @start.y) * @south
}

pub fn Strand.across(self, x: Coordinate, y: Coordinate) -> Int {
  (x - @start.x) * @south - (y - @start.y) * @east
}

// How far a place is beyond either end.
pub fn Strand.overshoot(self, x: Coordinate, y: Coordinate) -> Int {
  max(0, max(-@along(x, y), @along(x, y) - step * @scale()))
}

// The square of a place's distance from the wire, on the plan. It's only ever compared with whole
// numbers that it has to reach, so rounding it down loses nothing.
pub spec fn distance_squared(strand: Strand, x: Coordinate, y: Coordinate) -> Int {
  opaque
  (square(strand.overshoot(x, y)) + square(strand.across(x, y))) / strand.scale()
}

// The least and the greatest value of a measure over an area.
data Range { least: Int, most: Int }

fn scaled(side: Span, origin: Coordinate, factor: Run) -> Range {
  (one, other) = ((side.low - origin) * factor, (side.high - origin) * factor)
  Range { least: min(one, other), most: max(one, other) }
}

fn Strand.along_over(self, area: Area) -> Range {
  (x, y) = (scaled(area.xs, @start.x, @east), scaled(area.ys, @start.y, @south))
  Range { least: x.least + y.least, most: x.most + y.most }
}

fn Strand.across_over(self, area: Area) -> Range {
  (x, y) = (scaled(area.xs, @start.x, @south), scaled(area.ys, @start.y, @east))
  Range { least: x.least - y.most, most: x.most - y.least }
}

// No place in the area is further than this from the wire, on the plan. It's a square, rounded
// down, and for a single spot it's exact.
pub fn Strand.reach_squared(self, area: Area) -> Int {
  claim every x: Coordinate {
    every y: Coordinate {
      if area.has(x, y) {
        distance_squared(self, x, y) <= result
          and if area.is_single() { distance_squared(self, x, y) == result }
      }
    }
  } by {
    is_within_reach(self, area, x, y)
  }

  (along, across) = (@along_over(area), @across_over(area))
  @unscaled(
    max(0, max(-along.least, along.most - step * @scale())),
    max(-across.least, across.most),
  )
}

// No place in the area is nearer than this.
pub fn Strand.gap_squared(self, area: Area) -> Int {
  claim every x: Coordinate {
    every y: Coordinate {
      if area.has(x, y) { distance_squared(self, x, y) >= result }
    }
  } by {
    is_beyond_gap(self, area, x, y)
  }

  (along, across) = (@along_over(area), @across_over(area))
  @unscaled(
    max(0, max(-along.most, along.least - step * @scale())),
    max(0, max(-across.most, across.least)),
  )
}

fn Strand.unscaled(self, overshoot: Int, across: Int) -> Int {
  (overshoot * overshoot + across * across) / @scale()
}
