// The bounds on the distance from a wire hold all over an area.
part of strands

proof fn scaled_has(side: Span, origin: Coordinate, factor: Run, at: Coordinate) {
  require side.has(at)
  claim scaled(side, origin, factor).least
    <= (at - origin) * factor
    <= scaled(side, origin, factor).most
}

proof fn ranges_have(strand: Strand, area: Area, x: Coordinate, y: Coordinate) {
  require area.has(x, y)
  claim strand.along_over(area).least <= strand.along(x, y) <= strand.along_over(area).most
  claim strand.across_over(area).least <= strand.across(x, y) <= strand.across_over(area).most
  claim if area.is_single() {
    strand.along_over(area).least == strand.along_over(area).most
      and strand.across_over(area).least == strand.across_over(area).most
  }

  // Each measure is one term in x and one in y, and each term is extreme at an edge of the area.
  scaled_has(area.xs, strand.start.x, strand.east, x)
  scaled_has(area.ys, strand.start.y, strand.south, y)
  scaled_has(area.xs, strand.start.x, strand.south, x)
  scaled_has(area.ys, strand.start.y, strand.east, y)
}

proof fn distance_grows(near: (Int, Int), far: (Int, Int), scale: Int) {
  require near.0.abs() <= far.0.abs() and near.1.abs() <= far.1.abs() and scale > 0
  claim (square(near.0) + square(near.1)) / scale <= (square(far.0) + square(far.1)) / scale

  // Both squares grow, and rounding down keeps their sums in order.
  sphere.square_grows(near.0, far.0)
  sphere.square_grows(near.1, far.1)
}

proof fn is_within_reach(strand: Strand, area: Area, x: Coordinate, y: Coordinate) {
  spec along = strand.along_over(area)
  spec across = strand.across_over(area)
  spec most =
    (max(0, max(-along.least, along.most - step * strand.scale())), max(-across.least, across.most))

  require area.has(x, y)

  claim distance_squared(strand, x, y) <= (square(most.0) + square(most.1)) / strand.scale()
  claim if area.is_single() {
    distance_squared(strand, x, y) >= (square(most.0) + square(most.1)) / strand.scale()
  }

  ranges_have(strand, area, x, y)
  distance_grows((strand.overshoot(x, y), strand.across(x, y)), most, strand.scale())
  if area.is_single() {
    distance_grows(most, (strand.overshoot(x, y), strand.across(x, y)), strand.scale())
  }
}

proof fn is_beyond_gap(strand: Strand, area: Area, x: Coordinate, y: Coordinate) {
  spec along = strand.along_over(area)
  spec across = strand.across_over(area)
  spec least = (
    max(0, max(-along.most, along.least - step * strand.scale())),
    max(0, max(-across.most, across.least)),
  )

  require area.has(x, y)

  claim distance_squared(strand, x, y) >= (square(least.0) + square(least.1)) / strand.scale()

  ranges_have(strand, area, x, y)
  distance_grows(least, (strand.overshoot(x, y), strand.across(x, y)), strand.scale())
}
