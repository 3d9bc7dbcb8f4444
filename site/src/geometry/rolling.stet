// Rolls the sphere over the masts, for the drawings. This is quick and approximate, and no verdict
// depends on it.
import math { tau }
import ./cables { Cable }
import ./vector { Vector, at_angle }

const steps_per_turn = 128
const step = tau / F64(steps_per_turn)
const least_step = step / 1000.0

// Lengths that differ by less than this are the same, apart from rounding.
pub const rounding_error = 0.000001

pub data Mast { name: Text, at: Vector, height: F64 }

// The centre of the sphere.
pub data Ball { at: Vector, height: F64 }

pub data Field { radius: F64, masts: List<Mast>, wires: List<Cable> }

// A circle that the sphere follows while it keeps touching one mast and whatever is below, or the
// tips of two masts.
type Track = around(Mast) | between(Mast, Mast)

// The sphere as it's dropped beside a tall mast, and the index of the mast that it lands on, if
// any.
data Landing { angle: F64, ball: Ball, holder: Int? }

// Where the sphere stops when it's lowered straight down.
pub fn Field.drop_at(self, at: Vector) -> Ball {
  var height = @radius
  for mast in @masts {
    if @height_on(mast, at) is some(held) { height = max(height, held) }
  }

  for wire in @wires {
    if @height_along(wire, at) is some(held) { height = max(height, held) }
  }

  Ball { at, height }
}

// How high this one mast holds the sphere's centre, or none if the sphere passes it.
fn Field.height_on(self, mast: Mast, at: Vector) -> F64? {
  distance = (mast.at - at).length()
  if distance < @radius - rounding_error { mast.height + leg(@radius, distance) } else { none }
}

fn Field.height_along(self, wire: Cable, at: Vector) -> F64? {
  distance = wire.segment.distance_to(at)
  if distance < @radius - rounding_error { wire.height + leg(@radius, distance) } else { none }
}

// The third side of a right-angled triangle.
pub fn leg(hypotenuse: F64, other: F64) -> F64 {
  max(hypotenuse * hypotenuse - other * other, 0.0).sqrt()
}

// How near a mast or a wire of this height the sphere can roll along the ground.
pub fn Field.standoff(self, height: F64) -> F64 { leg(@radius, max(@radius - height, 0.0)) }

// The sphere reaches lowest where two things stop it at once, so these places shape the canopy.
pub fn Field.resting_places(self) -> List<Ball> {
  var balls = List<Ball>()
  for i, mast in @masts {
    balls.append(if mast.height > @radius { @skirt(mast) } else { @roll(:around(mast)) })
    for j, other in @masts[..i] {
      if tip_distance(mast, other) > 2.0 * @radius { continue }
      balls.append(@roll(:between(mast, other)))
      balls.append(@cradles(mast, other, @masts[..j]))
    }

    for other in @masts {
      if @wedge(mast, other) is some(ball) { balls.push(ball) }
    }
  }

  balls
}

fn tip_distance(one: Mast, other: Mast) -> F64 {
  (other.at - one.at).length().hypot(other.height - one.height)
}

fn Field.roll(self, track: Track) -> List<Ball> {
  var balls = List<Ball>()
  var was_free = @on_track(track, 0.0) is not none
  for i in 1..=steps_per_turn {
    angle = step * F64(i)
    here = @on_track(track, angle)
    if here is some(ball) {
      if not was_free { balls.push(@last_free(track, angle, angle - step) else ball) }
      balls.push(ball)
    } else if was_free and @last_free(track, angle - step, angle) is some(ball) {
      balls.push(ball)
    }

    was_free = here is not none
  }

  balls
}

// Closes in on the place where the sphere bumps into something.
fn Field.last_free(self, track: Track, free_angle: F64, blocked_angle: F64) -> Ball? {
  var free = free_angle, blocked = blocked_angle
  for _ in 0..20 {
    middle = (free + blocked) / 2.0
    if @on_track(track, middle) is none { blocked = middle } else { free = middle }
  }

  @on_track(track, free)
}

// Returns none where something else lifts the sphere off the track.
fn Field.on_track(self, track: Track, angle: F64) -> Ball? {
  match track {
    :around(mast) => @leaning_on(mast, mast.at + at_angle(angle) * @standoff(mast.height))
    :between(one, other) => {
      pivoted = @pivot(one, other, angle)
      if pivoted.height + rounding_error < @radius { return none }
      if @masts.any(mast => lifts(@height_on(mast, pivoted.at), pivoted)) { return none }
      if @wires.any(wire => lifts(@height_along(wire, pivoted.at), pivoted)) {
        none
      } else {
        pivoted
      }
    }
  }
}

fn lifts(held: F64?, ball: Ball) -> Bool {
  held is some(height) and height > ball.height + rounding_error
}

fn Field.leaning_on(self, mast: Mast, at: Vector) -> Ball? {
  ball = @drop_at(at)
  if ball.height <= max(@radius, mast.height) + rounding_error { ball } else { none }
}

// Turns the sphere about the line that joins two tips, while it touches both.
fn Field.pivot(self, one: Mast, other: Mast, angle: F64) -> Ball {
  (run, rise) = (other.at - one.at, other.height - one.height)
  along = run / run.length()
  span = tip_distance(one, other)
  swing = at_angle(angle) * leg(@radius, span / 2.0)
  Ball {
    at: one.at + run / 2.0 + along.quarter_turned() * swing.x - along * (swing.y * rise / span),
    height: one.height + rise / 2.0 + swing.y * run.length() / span,
  }
}

// The sphere as it leans on two masts at once. Among tall masts that may be down a shaft that it
// only just fits, which the steps along a track would miss.
fn Field.wedge(self, one: Mast, other: Mast) -> Ball? {
  run = other.at - one.at
  (apart, near, far) = (run.length(), @standoff(one.height), @standoff(other.height))
  if apart <= (near - far).abs() or apart > near + far + rounding_error { return none }
  forward = (apart * apart + near * near - far * far) / (2.0 * apart)
  @leaning_on(one, one.at + (run * forward + run.quarter_turned() * leg(near, forward)) / apart)
}

// The sphere as it sits on the tips of these two masts and of a third. Inside a ring of masts, each
// track out of such a hollow may be blocked within a step, so that the steps would miss it.
fn Field.cradles(self, one: Mast, other: Mast, thirds: [Mast]) -> List<Ball> {
  (start, top, end) =
    (@pivot(one, other, 0.0), @pivot(one, other, tau / 4.0), @pivot(one, other, tau / 2.0))
  var balls = List<Ball>()
  for third in thirds {
    // As the sphere pivots, its clearance follows a sine wave, which these three places fix.
    mean = (@clearance(start, third) + @clearance(end, third)) / 2.0
    wave = Vector { x: @clearance(start, third) - mean, y: @clearance(top, third) - mean }
    if mean.abs() >= wave.length() { continue }
    (crest, to_zero) = (wave.y.atan2(wave.x), (-mean / wave.length()).acos())
    for angle in [crest - to_zero, crest + to_zero] {
      if @on_track(:between(one, other), angle) is some(ball) { balls.push(ball) }
    }
  }

  balls
}

// This is in square metres, and is zero when the mast's tip is on the sphere.
fn Field.clearance(self, ball: Ball, mast: Mast) -> F64 {
  (run, rise) = (ball.at - mast.at, ball.height - mast.height)
  run.dot(run) + rise * rise - @radius * @radius
}

// Takes the sphere around a mast that's taller than its radius. It leans on that mast's side, and
// climbs over the tips of shorter ones on its way.
fn Field.skirt(self, mast: Mast) -> List<Ball> {
  landings = List.filled_by(steps_per_turn + 1, i => @land_beside(mast, step * F64(i)))
  var balls = List<Ball>()
  for i in 1..landings.size { @climb(edit balls, mast, landings[i - 1], landings[i]) }
  balls
}

// In one step the sphere can fall many metres off a tip, or cross the notch between two. So a step
// is halved until it does neither.
fn Field.climb(self, edit balls: List<Ball>, mast: Mast, from: Landing, to: Landing) {
  (lower, higher) = (min(from.ball.height, to.ball.height), max(from.ball.height, to.ball.height))
  is_steep = lower <= mast.height and higher - lower > @radius * step / 2.0
  if (is_steep or from.holder != to.holder) and to.angle - from.angle > least_step {
    middle = @land_beside(mast, (from.angle + to.angle) / 2.0)
    @climb(edit balls, mast, from, middle)
    @climb(edit balls, mast, middle, to)
  } else if lower <= mast.height {
    balls.push(to.ball)
  }
}

fn Field.land_beside(self, mast: Mast, angle: F64) -> Landing {
  ball = @drop_at(mast.at + at_angle(angle) * @radius)
  Landing { angle, ball, holder: @masts.find_where(it => @height_on(it, ball.at) == ball.height) }
}
