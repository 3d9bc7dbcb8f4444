// Looks for a place where the sphere touches a flat top. There are billions of places to try, so
// the search rules out whole patches of them at once, and halves any patch that it can't rule out.
import ./space { Area, Coordinate, Point, Span }
import ./sphere {
  RadiusMm, Shield, clears, clears_wire, fits, is_exposed, square, square_grows, touches,
}
import ./strands { Strand, distance_squared }

// It isn't worth sifting this many masts and wires for those that matter.
const few = 3

pub type HeightMm = Int where 0 <= it <= 100_000

pub data Top { area: Area, height: HeightMm }

pub fn Top.has(self, point: Point) -> Bool { @area.has(point.x, point.y) and point.z == @height }

pub fn Top.nearest_to(self, centre: Point) -> Point {
  Point { x: @area.xs.nearest_to(centre.x), y: @area.ys.nearest_to(centre.y), z: @height }
}

spec fn strikes(shield: Shield, top: Top, centre: Point) -> Bool {
  fits(shield, centre) and touches(shield.radius, centre, top.nearest_to(centre))
}

spec fn is_part_of(part: Shield, shield: Shield) -> Bool {
  part.radius == shield.radius
    and every tip in part.tips { shield.tips.has(tip) }
    and every strand in part.strands { shield.strands.has(strand) }
}

// Returns the centre of a sphere that touches the top, or none if all of the top is protected.
export fn find(shield: Shield, top: Top) -> Point? {
  claim if result is some(centre) { strikes(shield, top, centre) }
  claim if result is none {
    every point: Point {
      if top.has(point) { not is_exposed(shield, point) }
    }
  }

  patch = top.area.widened(shield.radius)
  prove every centre: Point {
    every point: Point {
      if top.has(point) and touches(shield.radius, centre, point) {
        patch.has(centre.x, centre.y) and touches(shield.radius, centre, top.nearest_to(centre))
      }
    }
  } by {
    touches_nearest_too(shield.radius, top, centre, point)
  }

  search(shield, shield, top, patch, deepest_dip(shield, top, patch))
}

// Whether the sphere can roll all over the top with no mast or wire in its way.
pub fn is_in_the_open(shield: Shield, top: Top) -> Bool {
  claim every point: Point {
    if result and top.has(point) { is_exposed(shield, point) }
  } by {
    standing_on_it_fits(shield, top, point)
  }

  height = top.height + shield.radius
  shield.tips.all(tip => rolls_past(shield.radius, top.area, height, tip))
    and shield.strands.all(strand => rolls_past_wire(shield.radius, top.area, height, strand))
}

// Whether a sphere whose centre is at this height clears the tip, anywhere over the area.
fn rolls_past(radius: RadiusMm, area: Area, height: Int, tip: Point) -> Bool {
  (east, south) = (area.xs.nearest_to(tip.x) - tip.x, area.ys.nearest_to(tip.y) - tip.y)
  rise = max(height - tip.z, 0)
  east * east + south * south + rise * rise >= radius * radius
}

fn rolls_past_wire(radius: RadiusMm, area: Area, height: Int, strand: Strand) -> Bool {
  rise = max(height - strand.start.z, 0)
  strand.gap_squared(area) + rise * rise >= radius * radius
}

// Whether this one sphere reaches every point of the top.
pub fn engulfs(radius: RadiusMm, centre: Point, top: Top) -> Bool {
  claim every point: Point {
    if result and top.has(point) { touches(radius, centre, point) }
  } by {
    square_grows(centre.x - point.x, top.area.xs.reach_from(centre.x))
    square_grows(centre.y - point.y, top.area.ys.reach_from(centre.y))
  }

  (east, south) = (top.area.xs.reach_from(centre.x), top.area.ys.reach_from(centre.y))
  rise = centre.z - top.height
  east * east + south * south + rise * rise <= radius * radius
}

// Tries each sphere whose centre is over the patch. `near` is the part of the shield that matters
// there. It only rules patches out, so leaving too much out of it could cost time but not a
// verdict.
fn search(shield: Shield, near: Shield, top: Top, patch: Area, dip: Int) -> Point? {
  proved require is_part_of(near, shield) and dip == deepest_dip(near, top, patch)
  claim if result is some(centre) { strikes(shield, top, centre) }
  claim if result is none {
    every centre: Point {
      if patch.has(centre.x, centre.y) { not strikes(shield, top, centre) }
    }
  }

  if dip < 0 {
    prove every centre: Point {
      if patch.has(centre.x, centre.y) { not strikes(shield, top, centre) }
    } by {
      a_strike_dips(near, top, patch, centre)
    }

    return none
  }

  if patch.is_single() {
    if deepest_dip(shield, top, patch) < 0 { return none }

    // The sphere is sunk as far into the top as it goes, so that it takes in as much as it can.
    height = max(lowest_rest(shield, patch), top.height)
    centre = Point { x: patch.xs.low, y: patch.ys.low, z: height }
    proof a_dip_strikes(shield, top, patch, centre)
    return centre
  }

  if near.tips.size + near.strands.size <= few {
    return search_halves(shield, near, top, patch, dip)
  }

  nearer = in_the_way(near, patch, highest_touch(near.radius, top, patch) - dip - 1)
  search_halves(shield, nearer, top, patch, dip)
}

fn in_the_way(shield: Shield, patch: Area, height: Int) -> Shield {
  claim is_part_of(result, shield)

  Shield {
    radius: shield.radius,
    tips: shield.tips.filter(tip => not rolls_past(shield.radius, patch, height, tip)),
    strands: shield.strands.filter(it => not rolls_past_wire(shield.radius, patch, height, it)),
  }
}

fn search_halves(shield: Shield, near: Shield, top: Top, patch: Area, dip: Int) -> Point? {
  proved require is_part_of(near, shield) and not patch.is_single()
  claim if result is some(centre) { strikes(shield, top, centre) }
  claim if result is none {
    every centre: Point {
      if patch.has(centre.x, centre.y) { not strikes(shield, top, centre) }
    }
  }

  var halves = Halves(near, top, patch.halves())

  // Nothing changes along a wire, so a patch beside one may do better to be cut lengthwise.
  if not near.strands.is_empty() and not patch.is_line() and not halves.gains_on(dip) {
    lengthwise = Halves(near, top, patch.cut(not patch.is_wide()))
    if lengthwise.gains_on(dip) { halves = lengthwise }
  }

  search(shield, near, top, halves.deeper, halves.deeper_dip)
    else search(shield, near, top, halves.other, halves.other_dip)
}

data Halves { deeper: Area, deeper_dip: Int, other: Area, other_dip: Int }

fn Halves.new(shield: Shield, top: Top, parts: (Area, Area)) -> Halves {
  (one, other) = parts
  (one_dip, other_dip) = (deepest_dip(shield, top, one), deepest_dip(shield, top, other))
  if one_dip >= other_dip {
    Halves { deeper: one, deeper_dip: one_dip, other, other_dip }
  } else {
    Halves { deeper: other, deeper_dip: other_dip, other: one, other_dip: one_dip }
  }
}

// Whether the cut took a quarter off the dip that has to be ruled out, on average.
fn Halves.gains_on(self, dip: Int) -> Bool {
  2 * (max(@deeper_dip + 1, 0) + max(@other_dip + 1, 0)) <= 3 * (dip + 1)
}

// No sphere over the patch sinks further into the top than this. Over a single spot, it's exact.
fn deepest_dip(shield: Shield, top: Top, patch: Area) -> Int {
  highest_touch(shield.radius, top, patch) - lowest_rest(shield, patch)
}

// A sphere over the patch misses the top if its centre is any higher than this.
fn highest_touch(radius: RadiusMm, top: Top, patch: Area) -> Coordinate {
  (east, south) = (patch.xs.gap_to(top.area.xs), patch.ys.gap_to(top.area.ys))
  rise_squared = radius * radius - east * east - south * south
  if rise_squared < 0 { 0 } else { top.height + rise_squared.isqrt() }
}

// The ground, a mast or a wire stops each sphere over the patch before its centre is any lower than
// this.
fn lowest_rest(shield: Shield, patch: Area) -> Int {
  claim result >= shield.radius
  claim every tip in shield.tips { result >= lowest_rest_on(shield.radius, tip, patch) }
  claim every strand in shield.strands {
    lowest_rest_along(shield.radius, strand, patch) returns _
      and result >= lowest_rest_along(shield.radius, strand, patch)
  }

  claim result == shield.radius
    or any tip in shield.tips { result == lowest_rest_on(shield.radius, tip, patch) }
    or any strand in shield.strands { result == lowest_rest_along(shield.radius, strand, patch) }

  var lowest: Int = shield.radius
  for tip in shield.tips {
    lowest = max(lowest, lowest_rest_on(shield.radius, tip, patch))
  }

  for strand in shield.strands {
    lowest = max(lowest, lowest_rest_along(shield.radius, strand, patch))
  }

  lowest
}

fn lowest_rest_on(radius: RadiusMm, tip: Point, patch: Area) -> Int {
  (east, south) = (patch.xs.reach_from(tip.x), patch.ys.reach_from(tip.y))
  rest_above(tip.z, radius * radius - east * east - south * south)
}

fn lowest_rest_along(radius: RadiusMm, strand: Strand, patch: Area) -> Int {
  rest_above(strand.start.z, radius * radius - strand.reach_squared(patch))
}

// The root is rounded up, so that the tip or the wire stays out of the sphere.
fn rest_above(height: Coordinate, rise_squared: Int) -> Int {
  if rise_squared <= 0 { 0 } else { height + (rise_squared - 1).isqrt() + 1 }
}

// The rest of this file is the proof of the search, and never runs.
proof fn root_grows(smaller: Int, larger: Int) {
  claim square(smaller) >= 0
  claim if square(smaller) < square(larger) { smaller.abs() < larger.abs() }
}

proof fn touches_nearest_too(radius: RadiusMm, top: Top, centre: Point, point: Point) {
  require top.has(point) and touches(radius, centre, point)
  claim touches(radius, centre, top.nearest_to(centre))
  claim top.area.widened(radius).has(centre.x, centre.y)

  square_grows(centre.x - top.nearest_to(centre).x, centre.x - point.x)
  square_grows(centre.y - top.nearest_to(centre).y, centre.y - point.y)
  root_grows(centre.x - point.x, radius + 1)
  root_grows(centre.y - point.y, radius + 1)
}

proof fn touch_is_no_higher(radius: RadiusMm, top: Top, patch: Area, centre: Point) {
  require patch.has(centre.x, centre.y) and touches(radius, centre, top.nearest_to(centre))
  claim centre.z <= highest_touch(radius, top, patch)

  square_grows(patch.xs.gap_to(top.area.xs), centre.x - top.nearest_to(centre).x)
  square_grows(patch.ys.gap_to(top.area.ys), centre.y - top.nearest_to(centre).y)
  root_grows(centre.z - top.height, highest_touch(radius, top, patch) - top.height + 1)
}

proof fn rest_is_no_lower(radius: RadiusMm, tip: Point, patch: Area, centre: Point) {
  require patch.has(centre.x, centre.y) and centre.z >= 0 and clears(radius, centre, tip)
  claim centre.z >= lowest_rest_on(radius, tip, patch)

  square_grows(centre.x - tip.x, patch.xs.reach_from(tip.x))
  square_grows(centre.y - tip.y, patch.ys.reach_from(tip.y))
}

proof fn rest_along_is_no_lower(radius: RadiusMm, strand: Strand, patch: Area, centre: Point) {
  require patch.has(centre.x, centre.y) and centre.z >= 0 and clears_wire(radius, centre, strand)
  claim centre.z >= lowest_rest_along(radius, strand, patch)
}

// Ruling out a patch never loses a sphere that touches the top.
proof fn a_strike_dips(shield: Shield, top: Top, patch: Area, centre: Point) {
  require patch.has(centre.x, centre.y)
  claim if strikes(shield, top, centre) { deepest_dip(shield, top, patch) >= 0 }

  if strikes(shield, top, centre) {
    touch_is_no_higher(shield.radius, top, patch, centre)
    prove every tip in shield.tips { centre.z >= lowest_rest_on(shield.radius, tip, patch) } by {
      rest_is_no_lower(shield.radius, tip, patch, centre)
    }

    prove every strand in shield.strands {
      centre.z >= lowest_rest_along(shield.radius, strand, patch)
    } by {
      rest_along_is_no_lower(shield.radius, strand, patch, centre)
    }
  }
}

proof fn resting_clears(radius: RadiusMm, tip: Point, patch: Area, centre: Point) {
  require patch.is_single() and patch.has(centre.x, centre.y)
  require centre.z >= lowest_rest_on(radius, tip, patch)
  claim clears(radius, centre, tip)

  square_grows(patch.xs.reach_from(tip.x), centre.x - tip.x)
  square_grows(patch.ys.reach_from(tip.y), centre.y - tip.y)
  root_grows(max(centre.z - tip.z, 0), lowest_rest_on(radius, tip, patch) - tip.z)
}

proof fn resting_clears_wire(radius: RadiusMm, strand: Strand, patch: Area, centre: Point) {
  require patch.is_single() and patch.has(centre.x, centre.y)
  require centre.z >= lowest_rest_along(radius, strand, patch)
  claim clears_wire(radius, centre, strand)
}

// A single spot that isn't ruled out really has a sphere that touches the top.
proof fn a_dip_strikes(shield: Shield, top: Top, patch: Area, centre: Point) {
  require patch.is_single() and patch.has(centre.x, centre.y)
  require centre.z == max(lowest_rest(shield, patch), top.height)
    and deepest_dip(shield, top, patch) >= 0
  claim strikes(shield, top, centre)

  square_grows(centre.x - top.nearest_to(centre).x, patch.xs.gap_to(top.area.xs))
  square_grows(centre.y - top.nearest_to(centre).y, patch.ys.gap_to(top.area.ys))
  square_grows(centre.z - top.height, highest_touch(shield.radius, top, patch) - top.height)
  prove every tip in shield.tips { clears(shield.radius, centre, tip) } by {
    resting_clears(shield.radius, tip, patch, centre)
  }

  prove every strand in shield.strands { clears_wire(shield.radius, centre, strand) } by {
    resting_clears_wire(shield.radius, strand, patch, centre)
  }
}

proof fn standing_on_it_fits(shield: Shield, top: Top, point: Point) {
  require top.has(point) and every tip in shield.tips {
    rolls_past(shield.radius, top.area, top.height + shield.radius, tip)
  }

  require every strand in shield.strands {
    rolls_past_wire(shield.radius, top.area, top.height + shield.radius, strand)
  }

  claim is_exposed(shield, point)

  centre = Point { ..point, z: point.z + shield.radius }
  prove every tip in shield.tips { clears(shield.radius, centre, tip) } by {
    square_grows(top.nearest_to(tip).x - tip.x, centre.x - tip.x)
    square_grows(top.nearest_to(tip).y - tip.y, centre.y - tip.y)
  }
}
