// A straight line between two places, in metres on the site or in pixels on a drawing.
import ../rules/plans { Plan }
import ../rules/wires { Wire }
import ./vector { Vector, centre_of }

// The direction has a length of 1.
pub data Segment { start: Vector, direction: Vector, length: F64 }

// Part of a segment, as distances from its start.
pub data Stretch { from: F64, to: F64 }

pub fn Segment.new(from: Vector, to: Vector) -> Segment {
  length = (to - from).length()
  Segment { start: from, direction: (to - from) / length, length }
}

// A wire on the plan, from one mast's centre to the other's.
pub fn segment_of(plan: Plan, wire: Wire) -> Segment {
  (from, to) = plan.ends(wire)
  Segment(centre_of(from), centre_of(to))
}

pub fn Segment.at(self, along: F64, aside: F64 = 0.0) -> Vector {
  @start + @direction * along + @direction.quarter_turned() * aside
}

pub fn Segment.end(self) -> Vector { @at(@length) }

pub fn Segment.along(self, place: Vector) -> F64 {
  (place.x - @start.x) * @direction.x + (place.y - @start.y) * @direction.y
}

// This is positive to the right of the segment, as it's seen from its start.
pub fn Segment.aside(self, place: Vector) -> F64 {
  (place.y - @start.y) * @direction.x - (place.x - @start.x) * @direction.y
}

// How far it moves to the other's right, for each unit along itself. It's 0 if they're parallel.
pub fn Segment.veer_from(self, other: Segment) -> F64 {
  @direction.dot(other.direction.quarter_turned())
}

pub fn Segment.nearest_to(self, place: Vector) -> Vector { @at(@along(place).clamp(0.0, @length)) }

pub fn Segment.distance_to(self, place: Vector) -> F64 {
  (along, aside) = (@along(place), @aside(place))
  beyond = max(0.0, max(-along, along - @length))
  (beyond * beyond + aside * aside).sqrt()
}

// The least distance between the two, which is 0 if they cross.
pub fn Segment.gap_to(self, other: Segment) -> F64 {
  if @aside(other.start) * @aside(other.end()) < 0.0
      and other.aside(@start) * other.aside(@end()) < 0.0 {
    return 0.0
  }

  min(
    min(@distance_to(other.start), @distance_to(other.end())),
    min(other.distance_to(@start), other.distance_to(@end())),
  )
}

// The stretch over which a measure is from `low` to `high`, if it changes by `rate` along a
// segment.
pub fn while_between(low: F64, high: F64, start: F64, rate: F64) -> Stretch? {
  if rate == 0.0 {
    return if low <= start <= high { Stretch { from: 0.0, to: F64.infinity() } } else { none }
  }

  (one, other) = ((low - start) / rate, (high - start) / rate)
  Stretch { from: min(one, other), to: max(one, other) }
}
