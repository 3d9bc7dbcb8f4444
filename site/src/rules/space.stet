// Points and rectangles in whole millimetres, so that no verdict depends on rounding.
// x runs east, y runs south, and z runs up from the ground.

// Two kilometres is far beyond any site and any sphere that rolls around it.
const horizon = 2_000_000

pub type Coordinate = Int where -horizon <= it <= horizon

pub data Point { x: Coordinate, y: Coordinate, z: Coordinate }

// A span includes both of its ends.
pub data Span { low: Coordinate, high: Coordinate } where low <= high

pub data Area { xs: Span, ys: Span }

pub fn Span.at(place: Coordinate) -> Span { Span { low: place, high: place } }

pub fn Span.length(self) -> Int { @high - @low }

pub fn Span.has(self, place: Int) -> Bool { @low <= place <= @high }

pub fn Span.nearest_to(self, place: Coordinate) -> Coordinate { place.clamp(@low, @high) }

// The distance between the spans' nearest ends, or 0 if they meet.
pub fn Span.gap_to(self, other: Span) -> Int { max(0, max(other.low - @high, @low - other.high)) }

// The distance from a place to the end that is farther from it.
pub fn Span.reach_from(self, place: Coordinate) -> Int { max(place - @low, @high - place) }

fn Span.widened(self, margin: Coordinate) -> Span {
  require margin >= 0

  Span { low: max(@low - margin, -horizon), high: min(@high + margin, horizon) }
}

fn Span.halves(self) -> (Span, Span) {
  require @low < @high

  middle = @low + @length() / 2
  (Span { low: @low, high: middle }, Span { low: middle + 1, high: @high })
}

pub fn Area.has(self, x: Int, y: Int) -> Bool { @xs.has(x) and @ys.has(y) }

pub fn Area.is_single(self) -> Bool { @xs.length() == 0 and @ys.length() == 0 }

// Areas that only share an edge don't overlap.
pub fn Area.overlaps(self, other: Area) -> Bool {
  claim every x: Coordinate {
    every y: Coordinate {
      if @xs.low < x < @xs.high and @ys.low < y < @ys.high and other.has(x, y) { result }
    }
  }

  @xs.low < other.xs.high
    and other.xs.low < @xs.high
    and @ys.low < other.ys.high
    and other.ys.low < @ys.high
}

// Cuts the area across its longer side.
pub fn Area.halves(self) -> (Area, Area) {
  require not @is_single()

  @cut(@is_wide())
}

pub fn Area.is_wide(self) -> Bool { @xs.length() >= @ys.length() }

pub fn Area.is_line(self) -> Bool { @xs.length() == 0 or @ys.length() == 0 }

// Cuts the area into west and east, or else into north and south.
pub fn Area.cut(self, is_west_from_east: Bool) -> (Area, Area) {
  require if is_west_from_east { @xs.length() > 0 } else { @ys.length() > 0 }

  if is_west_from_east {
    (west, east) = @xs.halves()
    (Area { xs: west, ys: @ys }, Area { xs: east, ys: @ys })
  } else {
    (north, south) = @ys.halves()
    (Area { xs: @xs, ys: north }, Area { xs: @xs, ys: south })
  }
}

pub fn Area.widened(self, margin: Coordinate) -> Area {
  require margin >= 0

  Area { xs: @xs.widened(margin), ys: @ys.widened(margin) }
}
