// What the section shows, and where. It's drawn in pixels, at one scale for both directions.
import ../geometry/sections { Crossed, footing_reach }
import ../geometry/segments { Stretch, segment_of }
import ../geometry/shapes { Rectangle }
import ../geometry/vector { Vector, centre_of }
import ../rules/metres { to_float }
import ../rules/pieces { Id, Piece }
import ../rules/wires { Wire }
import ../state/work

const side_margin = 38.0
pub const top_margin = 22.0
pub const ground_depth = 24.0

// Masts up to this many metres from the line are drawn.
const view_depth = 15.0

// A wire that the line crosses or runs along, and where it does.
pub data Met { key id: Id, wire: Wire, stretch: Stretch }

pub var size = Vector { x: 800.0, y: 220.0 }

pub live crossed = work.crossed.sorted_by(it => -it.item.height)
pub live profile = sections.profile(work.cut, work.canopy)

pub live masts = work.masts.filter(mast => {
  distance_off(mast) <= view_depth
    and -footing_reach <= work.cut.along(centre_of(mast)) <= work.cut.length + footing_reach
})

pub live wires = work.plan.wires.filter_map(wire => Met {
  id: wire.id,
  wire,
  stretch: try sections.meeting(work.cut, segment_of(work.plan, wire)),
})

live heights = @profile.map(it => it.y)
  + @masts.map(it => to_float(it.height))
  + @wires.map(it => to_float(it.wire.level()))
  + @crossed.map(it => to_float(it.item.height))

live tallest = max(10.0, @heights.max() else 0.0)
pub live ground = @size.y - ground_depth

pub live scale =
  max(0.1, min((@size.x - 2.0 * side_margin) / work.cut.length, (@ground - top_margin) / @tallest))

pub live left = (@size.x - work.cut.length * @scale) / 2.0

pub fn resize(frame: Vector) { @size = frame }

pub fn pixel(distance: F64, height: F64) -> Vector {
  Vector { x: @left + distance * @scale, y: @ground - height * @scale }
}

pub fn distance_at(x: F64) -> F64 { (x - @left) / @scale }

pub fn ends_of(stretch: Stretch, height: F64) -> List<Vector> {
  [pixel(stretch.from, height), pixel(stretch.to, height)]
}

pub fn body_of(crossing: Crossed) -> Rectangle {
  corner = pixel(crossing.stretch.from, to_float(crossing.item.height))
  Rectangle {
    west: corner.x,
    north: corner.y,
    east: pixel(crossing.stretch.to, 0.0).x,
    south: @ground,
  }
}

pub fn middle_of(met: Met) -> Vector {
  pixel((met.stretch.from + met.stretch.to) / 2.0, to_float(met.wire.level()))
}

pub fn tip_of(mast: Piece) -> Vector {
  pixel(work.cut.along(centre_of(mast)), to_float(mast.height))
}

pub fn distance_off(mast: Piece) -> F64 { work.cut.aside(centre_of(mast)).abs() }

// The line misses its footing, so it's drawn faintly and its label says how far off it is.
pub fn is_off_line(mast: Piece) -> Bool { distance_off(mast) > footing_reach }
