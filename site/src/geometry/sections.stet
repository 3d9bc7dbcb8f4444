// What a vertical plane along a line cuts through. Distances are in metres from the line's start.
import ../rules/findings { Finding }
import ../rules/metres { to_float }
import ../rules/pieces { Piece }
import ../rules/projects { Line, Spot }
import ./cables { Cable }
import ./canopy { Canopy }
import ./rolling { rounding_error }
import ./shapes { Rectangle, line_path, outline, shading }
import ./vector { Vector }

const profile_steps = 240

// A step of the profile is divided until it's this near the canopy, or it's this short.
const profile_tolerance = 0.01
const least_step = 0.0001

// A wire runs along the line while it's within a footing's reach of it, unless it veers from the
// line by more than this much in each metre.
const along_reach = 1.0
const most_veer = 0.1

pub data Cut { start: Vector, direction: Vector, length: F64 }

pub data Stretch { from: F64, to: F64 }

// An item that the line crosses, and the stretches of its top that are exposed there.
pub data Crossed { item: Piece, is_protected: Bool, stretch: Stretch, exposed: List<Stretch> }

pub fn place_of(spot: Spot) -> Vector { Vector { x: to_float(spot.x), y: to_float(spot.y) } }

pub fn Cut.new(line: Line) -> Cut { joining(place_of(line.from), place_of(line.to)) }

pub fn joining(from: Vector, to: Vector) -> Cut {
  length = (to - from).length()
  Cut { start: from, direction: (to - from) / length, length }
}

pub fn Cut.at(self, distance: F64) -> Vector { @start + @direction * distance }

pub fn Cut.along(self, place: Vector) -> F64 { (place - @start).dot(@direction) }

pub fn Cut.aside(self, place: Vector) -> F64 {
  (place - @start).dot(@direction.quarter_turned()).abs()
}

pub fn Cut.through(self, box: Rectangle) -> Stretch? {
  eastward = try while_between(box.west, box.east, @start.x, @direction.x)
  southward = try while_between(box.north, box.south, @start.y, @direction.y)
  from = max(0.0, max(eastward.from, southward.from))
  to = min(@length, min(eastward.to, southward.to))
  if from < to { Stretch { from, to } } else { none }
}

// The path of the line, with a gap wherever it would pass through one of the boxes.
pub fn Cut.path_around(self, boxes: [Rectangle]) -> Text {
  var path = "", reached = 0.0
  gaps = boxes.filter_map(box => @through(box)).sorted_by(gap => gap.from)
  for gap in gaps + [Stretch { from: @length, to: @length }] {
    if reached < gap.from { path += line_path([@at(reached), @at(gap.from)]) }
    reached = max(reached, gap.to)
  }

  path
}

// The distances over which one coordinate of the line is from `low` to `high`.
fn while_between(low: F64, high: F64, start: F64, rate: F64) -> Stretch? {
  if rate == 0.0 {
    return if low <= start <= high { Stretch { from: 0.0, to: F64.infinity() } } else { none }
  }

  (one, other) = ((low - start) / rate, (high - start) / rate)
  Stretch { from: min(one, other), to: max(one, other) }
}

// Where the line runs along a wire, or else the one place where it crosses it.
pub fn Cut.meeting(self, wire: Cable) -> Stretch? {
  line = cables.between(@start, @at(@length))
  (start, veer) = (line.aside(wire.start), wire.direction.dot(@direction.quarter_turned()))
  near = if veer.abs() <= most_veer {
    try while_between(-along_reach, along_reach, start, veer)
  } else {
    Stretch { from: -start / veer, to: -start / veer }
  }

  if near.to < -rounding_error or near.from > wire.length + rounding_error { return none }
  (one, other) = (@along(wire.at(max(near.from, 0.0))), @along(wire.at(min(near.to, wire.length))))
  if max(one, other) < -rounding_error or min(one, other) > @length + rounding_error { return none }
  Stretch { from: min(one, other).clamp(0.0, @length), to: max(one, other).clamp(0.0, @length) }
}

pub fn Cut.crossings(self, found: [Finding]) -> List<Crossed> {
  found.filter_map(finding => Crossed {
    item: finding.item,
    is_protected: finding.is_protected(),
    stretch: try @through(outline(finding.item)),
    exposed: shading(finding).filter_map(box => @through(box)),
  })
}

// The canopy's height along the line. It peaks beside each mast and over each wire, so those places
// are added.
pub fn Cut.profile(self, canopy: Canopy) -> List<Vector> {
  steps = List.filled_by(profile_steps + 1, i => @length * F64(i) / F64(profile_steps))
  over_wires =
    canopy.field.wires.filter_map(wire => @meeting(wire)).map(it => (it.from + it.to) / 2.0)
  peaks =
    (canopy.field.masts.map(mast => @along(mast.at)) + over_wires).filter(it => 0.0 < it < @length)
  var points = List<Vector>()
  for distance in (steps + peaks).sorted() {
    next = @canopy_at(canopy, distance)
    if points.last() is some(last) { points.append(@between(canopy, last, next)) }
    points.push(next)
  }

  points
}

fn Cut.canopy_at(self, canopy: Canopy, distance: F64) -> Vector {
  Vector { x: distance, y: canopy.height_at(@at(distance)) }
}

// The points that the profile needs between two others, where a straight line would cut a corner.
// It tries two places, since the middle of an S-bend lies on the straight line.
fn Cut.between(self, canopy: Canopy, from: Vector, to: Vector) -> List<Vector> {
  if to.x - from.x <= least_step { return [] }
  third = (to - from) / 3.0
  (one, other) = (@canopy_at(canopy, from.x + third.x), @canopy_at(canopy, to.x - third.x))
  if max((from.y + third.y - one.y).abs(), (to.y - third.y - other.y).abs()) <= profile_tolerance {
    return [one, other]
  }

  @between(canopy, from, one)
    + [one]
    + @between(canopy, one, other)
    + [other]
    + @between(canopy, other, to)
}
