// Rolls the sphere over the masts, for the drawings. This is quick and approximate, and no verdict
// depends on it.
import math { tau }
import ./vector { Vector, at_angle }

const steps_per_turn = 128

// Lengths that differ by less than this are the same, apart from rounding.
const slack = 0.000001

pub data Mast { name: Text, at: Vector, height: F64 }

// The centre of the sphere.
pub data Ball { at: Vector, height: F64 }

pub data Field { radius: F64, masts: List<Mast> }

// A circle that the sphere follows while it keeps touching one mast and whatever is below, or the
// tips of two masts.
type Track = around(Mast) | between(Mast, Mast)

// Where the sphere stops when it's lowered straight down.
pub fn Field.drop_at(self, at: Vector) -> Ball {
  var height = @radius
  for mast in @masts {
    distance = (mast.at - at).length()
    if distance < @radius - slack { height = max(height, mast.height + leg(@radius, distance)) }
  }

  Ball { at, height }
}

// The third side of a right-angled triangle.
pub fn leg(hypotenuse: F64, other: F64) -> F64 {
  max(hypotenuse * hypotenuse - other * other, 0.0).sqrt()
}

// How near the mast's foot the sphere can roll along the ground.
pub fn Field.standoff(self, mast: Mast) -> F64 { leg(@radius, max(@radius - mast.height, 0.0)) }

// The sphere reaches lowest where two things stop it at once, so these places shape the canopy.
pub fn Field.resting_places(self) -> List<Ball> {
  var balls = List<Ball>()
  for i, mast in @masts {
    balls.append(@roll(:around(mast)))
    for other in @masts[..i] {
      if tip_distance(mast, other) > 2.0 * @radius { continue }
      balls.append(@roll(:between(mast, other)))
    }

    for other in @masts {
      if @wedge(mast, other) is some(ball) { balls.push(ball) }
    }
  }

  balls
}

fn tip_distance(one: Mast, other: Mast) -> F64 {
  (other.at - one.at).length().hypot(other.height - one.height)
}

fn Field.roll(self, track: Track) -> List<Ball> {
  step = tau / F64(steps_per_turn)
  var balls = List<Ball>()
  var was_free = @on_track(track, 0.0) is not none
  for i in 1..=steps_per_turn {
    angle = step * F64(i)
    here = @on_track(track, angle)
    if here is some(ball) {
      if not was_free { balls.push(@last_free(track, angle, angle - step) else ball) }
      balls.push(ball)
    } else if was_free and @last_free(track, angle - step, angle) is some(ball) {
      balls.push(ball)
    }

    was_free = here is not none
  }

  balls
}

// Closes in on the place where the sphere bumps into something.
fn Field.last_free(self, track: Track, free_angle: F64, blocked_angle: F64) -> Ball? {
  var free = free_angle, blocked = blocked_angle
  for _ in 0..20 {
    middle = (free + blocked) / 2.0
    if @on_track(track, middle) is none { blocked = middle } else { free = middle }
  }

  @on_track(track, free)
}

// Returns none where something else lifts the sphere off the track.
fn Field.on_track(self, track: Track, angle: F64) -> Ball? {
  match track {
    :around(mast) => @leaning_on(mast, mast.at + at_angle(angle) * @standoff(mast))
    :between(one, other) => {
      pivoted = @pivot(one, other, angle)
      if @drop_at(pivoted.at).height <= pivoted.height + slack { pivoted } else { none }
    }
  }
}

fn Field.leaning_on(self, mast: Mast, at: Vector) -> Ball? {
  ball = @drop_at(at)
  if ball.height <= max(@radius, mast.height) + slack { ball } else { none }
}

// Turns the sphere about the line that joins two tips, while it touches both.
fn Field.pivot(self, one: Mast, other: Mast, angle: F64) -> Ball {
  (run, rise) = (other.at - one.at, other.height - one.height)
  along = run / run.length()
  span = tip_distance(one, other)
  swing = at_angle(angle) * leg(@radius, span / 2.0)
  Ball {
    at: one.at + run / 2.0 + along.quarter_turned() * swing.x - along * (swing.y * rise / span),
    height: one.height + rise / 2.0 + swing.y * run.length() / span,
  }
}

// The sphere as it leans on two masts at once. Among tall masts that may be down a shaft that it
// only just fits, which the steps along a track would miss.
fn Field.wedge(self, one: Mast, other: Mast) -> Ball? {
  run = other.at - one.at
  (apart, near, far) = (run.length(), @standoff(one), @standoff(other))
  if apart <= (near - far).abs() or apart > near + far + slack { return none }
  forward = (apart * apart + near * near - far * far) / (2.0 * apart)
  @leaning_on(one, one.at + (run * forward + run.quarter_turned() * leg(near, forward)) / apart)
}
