// The canopy is the tent-like surface below which the sphere can't reach.
import ../rules/metres { to_float }
import ../rules/pieces { Piece }
import ../rules/plans { Radius }
import ./cables { Cable }
import ./gliding { Glide }
import ./rolling { Ball, Field, Mast, leg }
import ./vector { Vector, centre_of }

// The sphere counts as resting on whatever is this close to it.
const contact = 0.02

pub data Circle { at: Vector, radius: F64 }

// A strip's corners go anticlockwise, as a circle is drawn, so that one path fills both.
pub data Region { circles: List<Circle>, strips: List<List<Vector>> }

// A glide, with the circle on the plan that its spheres keep within and the least height they
// reach.
data Sweep { glide: Glide, bounds: Circle, bottom: F64 }

fn Sweep.new(glide: Glide, radius: F64) -> Sweep {
  (from, to) = (glide.from, glide.to)
  bounds = Circle { at: (from.at + to.at) / 2.0, radius: radius + (to.at - from.at).length() / 2.0 }
  Sweep { glide, bounds, bottom: min(from.height, to.height) - radius }
}

// The sweeps that reach lowest come first.
pub type Canopy { pub readonly field: Field, balls: List<Ball>, sweeps: List<Sweep> }

pub fn Canopy.new(masts: [Piece], radius: Radius, wires: List<Cable> = []) -> Canopy {
  field = Field {
    radius: to_float(radius),
    masts: masts.map(it => Mast { name: it.name, at: centre_of(it), height: to_float(it.height) }),
    wires,
  }

  sweeps = gliding.glides(field).map(it => Sweep(it, field.radius)).sorted_by(it => it.bottom)
  Canopy { balls: field.resting_places(), sweeps, field }
}

// The sphere that reaches lowest over a place, and the height that it reaches down to.
pub fn Canopy.lowest_over(self, at: Vector) -> (Ball, F64) {
  radius = @field.radius
  var best = @field.drop_at(at)
  var lowest = best.height - radius
  for ball in @balls {
    if underside(ball, radius, at) is some(height) and height < lowest {
      best = ball
      lowest = height
    }
  }

  for sweep in @sweeps {
    if sweep.bottom >= lowest { break }
    (east, south) = (sweep.bounds.at.x - at.x, sweep.bounds.at.y - at.y)
    if east * east + south * south > sweep.bounds.radius * sweep.bounds.radius { continue }
    ball = sweep.glide.lowest_over(at, radius)
    if underside(ball, radius, at) is some(height) and height < lowest {
      best = ball
      lowest = height
    }
  }

  (best, lowest)
}

fn underside(ball: Ball, radius: F64, at: Vector) -> F64? {
  (east, south) = (ball.at.x - at.x, ball.at.y - at.y)
  drop_squared = radius * radius - east * east - south * south
  if drop_squared >= 0.0 { ball.height - drop_squared.sqrt() } else { none }
}

pub fn Canopy.height_at(self, at: Vector) -> F64 { @lowest_over(at).1 }

pub fn Canopy.protected_ground(self) -> Region {
  Region {
    circles: @field.masts.map(mast => Circle { at: mast.at, radius: @field.standoff(mast.height) }),
    strips: @field.wires.map(wire => {
      radius = @field.standoff(wire.height)
      strip(Circle { at: wire.segment.start, radius }, Circle { at: wire.segment.end(), radius })
    }),
  }
}

// What's protected at a height is the protected ground, less what this cuts from it.
pub fn Canopy.cuts_at(self, height: F64) -> Region {
  var cuts = Region { circles: @slices(@balls, height), strips: [] }
  for sweep in @sweeps {
    if sweep.bottom >= height { break }
    circles = @slices(sweep.glide.balls(@field.radius), height)
    for i in 1..circles.size {
      if circles[i - 1].at != circles[i].at { cuts.strips.push(strip(circles[i - 1], circles[i])) }
    }

    cuts.circles.append(circles)
  }

  cuts
}

fn Canopy.slices(self, balls: [Ball], height: F64) -> List<Circle> {
  balls.filter(ball => ball.height - @field.radius < height).map(ball => {
    Circle { at: ball.at, radius: leg(@field.radius, max(ball.height - height, 0.0)) }
  })
}

// The four corners of the strip that joins two circles.
fn strip(from: Circle, to: Circle) -> List<Vector> {
  right = (to.at - from.at).quarter_turned() / (to.at - from.at).length()
  [
    from.at + right * from.radius,
    to.at + right * to.radius,
    to.at - right * to.radius,
    from.at - right * from.radius,
  ]
}

pub fn Canopy.masts_touching(self, ball: Ball) -> List<Mast> {
  @field.masts.filter(mast => {
    (mast.at - ball.at).length().hypot(max(ball.height - mast.height, 0.0))
      < @field.radius + contact
  })
}

pub fn Canopy.wires_touching(self, ball: Ball) -> List<Cable> {
  @field.wires.filter(wire => {
    wire.segment.distance_to(ball.at).hypot(ball.height - wire.height) < @field.radius + contact
  })
}

pub fn Canopy.is_grounded(self, ball: Ball) -> Bool { ball.height < @field.radius + contact }
