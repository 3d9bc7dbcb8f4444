// Shapes in metres, and the SVG paths that draw them.
import ../rules/findings { Finding }
import ../rules/pieces { Piece }
import ../rules/space { Area }
import ./canopy { Circle, Region }
import ./segments { Segment, Stretch, while_between }
import ./vector { Vector }

pub data Rectangle { west: F64, north: F64, east: F64, south: F64 }

fn rectangle(area: Area) -> Rectangle {
  Rectangle {
    west: F64(area.xs.low) / 1000.0,
    north: F64(area.ys.low) / 1000.0,
    east: F64(area.xs.high) / 1000.0,
    south: F64(area.ys.high) / 1000.0,
  }
}

pub fn outline(piece: Piece) -> Rectangle { rectangle(piece.footprint()) }

// Each exposed sample shades the top around it, half way to its neighbours.
pub fn shading(finding: Finding) -> List<Rectangle> {
  finding.exposed.map(block => rectangle(finding.grid.surroundings(block)))
}

pub fn Rectangle.distance_to(self, at: Vector) -> F64 {
  (at - Vector { x: at.x.clamp(@west, @east), y: at.y.clamp(@north, @south) }).length()
}

// The least distance from the rectangle to a segment, which is 0 if that crosses it.
pub fn Rectangle.gap_to(self, segment: Segment) -> F64 {
  corners = @corners()
  var least = @distance_to(segment.start)
  for i, corner in corners {
    least = min(least, segment.gap_to(Segment(corner, corners[(i + 1) % corners.size])))
  }

  least
}

// The part of the segment that's inside the rectangle, if any is.
pub fn Rectangle.stretch_of(self, segment: Segment) -> Stretch? {
  eastward = try while_between(@west, @east, segment.start.x, segment.direction.x)
  southward = try while_between(@north, @south, segment.start.y, segment.direction.y)
  from = max(0.0, max(eastward.from, southward.from))
  to = min(segment.length, min(eastward.to, southward.to))
  if from < to { Stretch { from, to } } else { none }
}

pub fn box_around(middle: Vector, size: Vector) -> Rectangle {
  (from, to) = (middle - size / 2.0, middle + size / 2.0)
  Rectangle { west: from.x, north: from.y, east: to.x, south: to.y }
}

pub fn Rectangle.middle(self) -> Vector { Vector { x: @west + @east, y: @north + @south } / 2.0 }

pub fn Rectangle.size(self) -> Vector { Vector { x: @east - @west, y: @south - @north } }

pub fn Rectangle.scaled(self, factor: F64) -> Rectangle {
  box_around(@middle() * factor, @size() * factor)
}

pub fn Rectangle.overlaps(self, other: Rectangle) -> Bool {
  @west < other.east and other.west < @east and @north < other.south and other.north < @south
}

pub fn Rectangle.holds(self, other: Rectangle) -> Bool {
  @west <= other.west and other.east <= @east and @north <= other.north and other.south <= @south
}

pub fn Rectangle.grown(self, margin: F64) -> Rectangle {
  Rectangle {
    west: @west - margin,
    north: @north - margin,
    east: @east + margin,
    south: @south + margin,
  }
}

// They go clockwise, from the north-west.
pub fn Rectangle.corners(self) -> List<Vector> {
  [
    Vector { x: @west, y: @north },
    Vector { x: @east, y: @north },
    Vector { x: @east, y: @south },
    Vector { x: @west, y: @south },
  ]
}

fn pair(point: Vector) -> Text { "{point.x.round_to(2)} {point.y.round_to(2)}" }

pub fn line_path(points: [Vector]) -> Text { "M" + points.map(pair).join("L") }

// The path of a segment, with a gap wherever it would pass through one of the boxes.
pub fn path_around(segment: Segment, boxes: [Rectangle]) -> Text {
  var path = "", reached = 0.0
  gaps = boxes.filter_map(box => box.stretch_of(segment)).sorted_by(gap => gap.from)
  for gap in gaps + [Stretch { from: segment.length, to: segment.length }] {
    if reached < gap.from {
      path += line_path([segment.at(reached), segment.at(gap.from)])
    }

    reached = max(reached, gap.to)
  }

  path
}

pub fn polygon_path(points: [Vector]) -> Text { line_path(points) + "Z" }

pub fn rectangles_path(rectangles: [Rectangle]) -> Text {
  rectangles.map(it => polygon_path(it.corners())).join("")
}

pub fn circles_path(circles: [Circle]) -> Text {
  circles
    .map(circle => {
      radius = circle.radius.round_to(2)
      arc = "a{radius} {radius} 0 1 0"
      "M{pair(circle.at - Vector { x: radius })}{arc} {2.0 * radius} 0{arc} {-2.0 * radius} 0"
    })
    .join("")
}

pub fn region_path(region: Region) -> Text {
  circles_path(region.circles) + region.strips.map(it => polygon_path(it)).join("")
}
