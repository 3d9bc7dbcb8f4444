// What a vertical plane along the section's line passes through. The `cut` is that line as a
// Segment, and distances are in metres from its start.
import ../rules/findings { Finding }
import ../rules/metres { to_float }
import ../rules/pieces { Piece, mast_footing }
import ../rules/projects { Line, Spot }
import ./canopy { Canopy }
import ./rolling { rounding_error }
import ./segments { Segment, Stretch, while_between }
import ./shapes { outline, shading }
import ./vector { Vector }

const profile_steps = 240

// A step of the profile is divided until it's this near the canopy, or it's this short.
const profile_tolerance = 0.01
const least_step = 0.0001

// How far a mast's footing reaches from its centre. Whatever is this near the line counts as on it.
pub const footing_reach = to_float(mast_footing) / 2.0

// A wire runs along the line while it's within that reach, unless it veers from the line by more
// than this much in each metre.
const most_veer = 0.1

// An item that the line crosses, and the stretches of its top that are exposed there.
pub data Crossed { item: Piece, is_protected: Bool, stretch: Stretch, exposed: List<Stretch> }

pub fn place_of(spot: Spot) -> Vector { Vector { x: to_float(spot.x), y: to_float(spot.y) } }

pub fn cut_along(line: Line) -> Segment { Segment(place_of(line.from), place_of(line.to)) }

// Where the line runs along a wire, or else the one place where it crosses it.
pub fn meeting(cut: Segment, wire: Segment) -> Stretch? {
  // This is the cut again, but for rounding, which decides how a wire that ends on it is marked.
  line = Segment(cut.start, cut.end())
  (start, veer) = (line.aside(wire.start), wire.veer_from(cut))
  near = if veer.abs() <= most_veer {
    try while_between(-footing_reach, footing_reach, start, veer)
  } else {
    Stretch { from: -start / veer, to: -start / veer }
  }

  if near.to < -rounding_error or near.from > wire.length + rounding_error { return none }
  (one, other) =
    (cut.along(wire.at(max(near.from, 0.0))), cut.along(wire.at(min(near.to, wire.length))))
  if max(one, other) < -rounding_error or min(one, other) > cut.length + rounding_error {
    return none
  }

  Stretch {
    from: min(one, other).clamp(0.0, cut.length),
    to: max(one, other).clamp(0.0, cut.length),
  }
}

pub fn crossings(cut: Segment, found: [Finding]) -> List<Crossed> {
  found.filter_map(finding => Crossed {
    item: finding.item,
    is_protected: finding.is_protected(),
    stretch: try outline(finding.item).stretch_of(cut),
    exposed: shading(finding).filter_map(box => box.stretch_of(cut)),
  })
}

// The canopy's height along the line. It peaks beside each mast and over each wire, so those places
// are added.
pub fn profile(cut: Segment, canopy: Canopy) -> List<Vector> {
  steps = List.filled_by(profile_steps + 1, i => cut.length * F64(i) / F64(profile_steps))
  over_wires = canopy.field.wires
    .filter_map(wire => meeting(cut, wire.segment))
    .map(it => (it.from + it.to) / 2.0)
  beside_masts = canopy.field.masts.map(mast => cut.along(mast.at))
  peaks = (beside_masts + over_wires).filter(it => 0.0 < it < cut.length)
  var points = List<Vector>()
  for distance in (steps + peaks).sorted() {
    next = canopy_at(cut, canopy, distance)
    if points.last() is some(last) { points.append(between(cut, canopy, last, next)) }
    points.push(next)
  }

  points
}

fn canopy_at(cut: Segment, canopy: Canopy, distance: F64) -> Vector {
  Vector { x: distance, y: canopy.height_at(cut.at(distance)) }
}

// The points that the profile needs between two others, where a straight line would cut a corner.
// It tries two places, since the middle of an S-bend lies on the straight line.
fn between(cut: Segment, canopy: Canopy, from: Vector, to: Vector) -> List<Vector> {
  if to.x - from.x <= least_step { return [] }
  third = (to - from) / 3.0
  (one, other) = (canopy_at(cut, canopy, from.x + third.x), canopy_at(cut, canopy, to.x - third.x))
  if max((from.y + third.y - one.y).abs(), (to.y - third.y - other.y).abs()) <= profile_tolerance {
    return [one, other]
  }

  between(cut, canopy, from, one)
    + [one]
    + between(cut, canopy, one, other)
    + [other]
    + between(cut, canopy, other, to)
}
