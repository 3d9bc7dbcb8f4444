// Rolls the sphere along the wires, as rolling.stet does around the masts. It reaches lowest where
// it touches a wire and one more thing, so each such pair gives a track to follow.
import ./cables { Cable }
import ./rolling { Ball, Field, Mast, leg, rounding_error }
import ./segments { Segment }
import ./vector { Vector }

// A track is followed to within this many metres.
const tolerance = 0.001

// The sphere is tried at least this often, as a share of its radius.
const stride = 0.05

// A straight stretch that the sphere's centre is free to follow.
pub data Glide { from: Ball, to: Ball }

// `level` keeps one place beside the wire, and is followed by distance. The other two are followed
// by the angle that the sphere has swung from over the wire, and have a branch to each `side`.
type Track =
  | level(aside: F64, height: F64)
  | past_tip(tip: Mast, side: F64)
  | past_wire(other: Cable, side: F64)

type Route { radius: F64, wire: Cable, track: Track }

// Something that may be in the sphere's way.
type Obstacle = mast(Mast) | wire(Cable)

// A place on a track, and whether nothing else is in the sphere's way there.
data Stop { progress: F64, ball: Ball, is_free: Bool }

pub fn glides(field: Field) -> List<Glide> {
  radius = field.radius
  var found = List<Glide>()
  lowest_first = field.wires.sorted_by(wire => wire.height)
  reach = (2.0 + 2.0 * stride) * radius
  for i, wire in lowest_first {
    masts = field.masts.filter(mast => wire.segment.distance_to(mast.at) < reach)
    wires = lowest_first.filter(other => wire.segment.gap_to(other.segment) < reach)
    near = masts.map(mast => Obstacle.mast(mast)) + wires.map(other => Obstacle.wire(other))
    standoff = field.standoff(wire.height)
    var tracks: List<Track> = [:level(standoff, radius), :level(-standoff, radius)]
    for mast in masts { tracks.extend([:past_tip(mast, 1.0), :past_tip(mast, -1.0)]) }
    for other in lowest_first[i + 1..] {
      if wire.segment.gap_to(other.segment) < reach {
        tracks.append(tracks_between(radius, wire, other))
      }
    }

    for track in tracks { Route { radius, wire, track }.explore(edit found, near) }
  }

  found
}

fn tracks_between(radius: F64, wire: Cable, other: Cable) -> List<Track> {
  // Masts stand on whole tenths of a metre, so wires that aren't parallel differ by more than this.
  if wire.segment.veer_from(other.segment).abs() > 0.00000001 {
    return [:past_wire(other, 1.0), :past_wire(other, -1.0)]
  }

  // Seen from the end, the sphere sits on two points.
  apart = Vector { x: wire.segment.aside(other.segment.start), y: other.height - wire.height }
  if apart.x.abs() < rounding_error or apart.length() > 2.0 * radius { return [] }
  upward = apart.quarter_turned() * (apart.x.abs() / apart.x / apart.length())
  centre = apart / 2.0 + upward * leg(radius, apart.length() / 2.0)
  if wire.height + centre.y < radius { [] } else { [:level(centre.x, wire.height + centre.y)] }
}

fn Route.explore(self, edit found: List<Glide>, near: [Obstacle]) {
  // The ground stops the sphere from swinging any further than this.
  swing = (1.0 - @wire.height / @radius).acos()
  marks: List<F64> = if @track is :level(_, _) {
    [0.0, @wire.segment.length]
  } else {
    [-swing, 0.0, swing]
  }

  stops = marks.map(progress => @stop(progress, near))
  for i in 1..stops.size { @follow(edit found, stops[i - 1], stops[i], near) }
}

fn Route.ball_at(self, progress: F64) -> Ball {
  if @track is :level(aside, height) {
    return Ball { at: @wire.segment.at(progress, aside: aside), height }
  }

  (aside, rise) = (@radius * progress.sin(), @radius * progress.cos())
  height = @wire.height + rise
  along = match @track {
    :level(_, _) => progress
    :past_tip(tip, side) => {
      slice = leg(@radius, max(height - tip.height, 0.0))
      @wire.segment.along(tip.at) + side * leg(slice, aside - @wire.segment.aside(tip.at))
    }
    :past_wire(other, side) => {
      higher = other.height - @wire.height
      wanted = side * max(aside * aside + higher * (2.0 * rise - higher), 0.0).sqrt()
      (wanted - other.segment.aside(@wire.segment.at(0.0, aside: aside)))
        / @wire.segment.veer_from(other.segment)
    }
  }

  Ball { at: @wire.segment.at(along, aside: aside), height }
}

fn Route.stop(self, progress: F64, near: [Obstacle]) -> Stop {
  ball = @ball_at(progress)
  Stop { progress, ball, is_free: near.all(other => @depth(other, ball) <= rounding_error) }
}

// How far a mast or a wire reaches into the sphere.
fn Route.depth(self, other: Obstacle, ball: Ball) -> F64 {
  match other {
    :mast(mast) => @depth_of_tip(mast, ball)
    :wire(wire) => @depth_at(wire.segment.distance_to(ball.at), ball.height - wire.height)
  }
}

fn Route.depth_of_tip(self, tip: Mast, ball: Ball) -> F64 {
  @depth_at((ball.at - tip.at).length(), ball.height - tip.height)
}

// The sphere's centre is this far from something on the plan, and this far above its top.
fn Route.depth_at(self, distance: F64, above: F64) -> F64 {
  rise = max(above, 0.0)
  @radius - (distance * distance + rise * rise).sqrt()
}

// Halves a stretch of the track until it's all blocked, or it's free, short and straight.
fn Route.follow(self, edit found: List<Glide>, from: Stop, to: Stop, near: [Obstacle]) {
  progress = (from.progress + to.progress) / 2.0
  if not (from.progress < progress < to.progress) { return }
  ball = @ball_at(progress)
  (bend, length) =
    (off_line(ball, from.ball, to.ball), apart(from.ball, ball) + apart(ball, to.ball))
  if length < tolerance or @has_left(from.ball, ball, to.ball, 2.0 * bend) { return }

  // What blocks both ends of a straight line blocks all of it, so it blocks a track that's near
  // one.
  deep = max(rounding_error, 2.0 * (bend - tolerance))
  if near.any(other => {
    @depth(other, ball) > deep and @depth(other, from.ball) > deep and @depth(other, to.ball) > deep
  }) {
    return
  }

  nearer = near.filter(other => @depth(other, ball) > -length)
  middle = @stop(progress, nearer)
  is_free = from.is_free and middle.is_free and to.is_free
  if is_free and bend <= tolerance and length <= stride * @radius {
    return extend(edit found, Glide { from: from.ball, to: to.ball })
  }

  @follow(edit found, from, middle, nearer)
  @follow(edit found, middle, to, nearer)
}

// Whether the sphere is out of touch with one of the track's two things at all three places.
fn Route.has_left(self, from: Ball, middle: Ball, to: Ball, margin: F64) -> Bool {
  is_past_end(@wire.segment, from, middle, to, margin) or match @track {
    :level(_, _) => false
    :past_tip(tip, _) => @misses(tip, from) and @misses(tip, middle) and @misses(tip, to)
    :past_wire(other, _) => is_past_end(other.segment, from, middle, to, margin)
  }
}

fn Route.misses(self, tip: Mast, ball: Ball) -> Bool { @depth_of_tip(tip, ball) < -rounding_error }

fn is_past_end(wire: Segment, from: Ball, middle: Ball, to: Ball, margin: F64) -> Bool {
  (one, two, three) = (wire.along(from.at), wire.along(middle.at), wire.along(to.at))
  max(one, max(two, three)) < -margin or min(one, min(two, three)) > wire.length + margin
}

// Adds a glide, as part of the last one if it carries straight on from that.
fn extend(edit found: List<Glide>, next: Glide) {
  if found.last() is some(last) and last.to == next.from {
    (before, after) = (apart(last.from, last.to), apart(next.from, next.to))

    // This is how far an even curve through the three places would be from the one line.
    bend = off_line(next.from, last.from, next.to) * (before + after) * (before + after)
      / (4.0 * before * after)
    if bend <= tolerance {
      found[found.size - 1].to = next.to
      return
    }
  }

  found.push(next)
}

fn apart(one: Ball, other: Ball) -> F64 {
  (east, south, rise) = (other.at.x - one.at.x, other.at.y - one.at.y, other.height - one.height)
  (east * east + south * south + rise * rise).sqrt()
}

// How far a ball is from the straight way between two others.
fn off_line(ball: Ball, from: Ball, to: Ball) -> F64 {
  (run, rise) = (to.at - from.at, to.height - from.height)
  forward = (ball.at - from.at).dot(run) + (ball.height - from.height) * rise
  share = if forward > 0.0 { min(forward / (run.dot(run) + rise * rise), 1.0) } else { 0.0 }
  apart(ball, Glide { from, to }.ball_at(share))
}

pub fn Glide.ball_at(self, share: F64) -> Ball {
  Ball {
    at: @from.at + (@to.at - @from.at) * share,
    height: @from.height + (@to.height - @from.height) * share,
  }
}

// Of the spheres along the glide, the one that comes lowest over a place, or else nearest to it.
pub fn Glide.lowest_over(self, at: Vector, radius: F64) -> Ball {
  (run, offset) = (@to.at - @from.at, at - @from.at)
  length = run.length()
  if length < rounding_error {
    return if @from.height < @to.height { @from } else { @to }
  }

  slice = leg(radius, offset.dot(run.quarter_turned()) / length)
  downhill = slice * (@from.height - @to.height) / apart(@from, @to)
  @ball_at(((offset.dot(run) / length + downhill) / length).clamp(0.0, 1.0))
}

// Spheres along the glide, so close in height that its slices are nearly straight between theirs.
pub fn Glide.balls(self, radius: F64) -> List<Ball> {
  count = ((@to.height - @from.height).abs() / (0.01 * radius)).ceil().to_int_clamped(1, 1_000)
  List.filled_by(count + 1, i => @ball_at(F64(i) / F64(count)))
}
