// The canopy is the tent-like surface below which the sphere can't reach.
import ../rules/metres { to_float }
import ../rules/pieces { Piece }
import ../rules/plans { Radius }
import ./rolling { Ball, Field, Mast, leg }
import ./vector { Vector, centre_of }

// The sphere counts as resting on whatever is this close to it.
const contact = 0.02

pub data Circle { at: Vector, radius: F64 }

pub type Canopy { pub readonly field: Field, balls: List<Ball> }

pub fn Canopy.new(masts: [Piece], radius: Radius) -> Canopy {
  field = Field {
    radius: to_float(radius),
    masts: masts.map(it => Mast { name: it.name, at: centre_of(it), height: to_float(it.height) }),
  }

  Canopy { balls: field.resting_places(), field }
}

// The sphere that reaches lowest over a place, and the height that it reaches down to.
pub fn Canopy.lowest_over(self, at: Vector) -> (Ball, F64) {
  radius = @field.radius
  var best = @field.drop_at(at)
  var lowest = best.height - radius
  for ball in @balls {
    (east, south) = (ball.at.x - at.x, ball.at.y - at.y)
    drop_squared = radius * radius - east * east - south * south
    if drop_squared >= 0.0 and ball.height - drop_squared.sqrt() < lowest {
      best = ball
      lowest = ball.height - drop_squared.sqrt()
    }
  }

  (best, lowest)
}

pub fn Canopy.height_at(self, at: Vector) -> F64 { @lowest_over(at).1 }

// The ground that's protected is what these circles cover.
pub fn Canopy.ground_cover(self) -> List<Circle> {
  @field.masts.map(mast => Circle { at: mast.at, radius: @field.standoff(mast) })
}

// What's protected at a height is the ground cover, less what these circles cut from it.
pub fn Canopy.cuts_at(self, height: F64) -> List<Circle> {
  @balls.filter(ball => ball.height - @field.radius < height).map(ball => {
    Circle { at: ball.at, radius: leg(@field.radius, max(ball.height - height, 0.0)) }
  })
}

pub fn Canopy.masts_touching(self, ball: Ball) -> List<Mast> {
  @field.masts.filter(mast => {
    (mast.at - ball.at).length().hypot(max(ball.height - mast.height, 0.0))
      < @field.radius + contact
  })
}

pub fn Canopy.is_grounded(self, ball: Ball) -> Bool { ball.height < @field.radius + contact }
