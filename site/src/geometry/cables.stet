// A wire as the drawings' sphere meets it. rules/wires.stet compares a wire's three forms.
import ../rules/metres { to_float }
import ../rules/plans { Plan }
import ../rules/wires { Wire }
import ./vector { Vector, centre_of }

pub data Cable { name: Text, start: Vector, direction: Vector, length: F64, height: F64 }

pub fn Cable.new(plan: Plan, wire: Wire) -> Cable {
  (from, to) = plan.ends(wire)
  Cable {
    ..between(centre_of(from), centre_of(to)),
    name: wire.name,
    height: to_float(wire.level()),
  }
}

// A line along the ground.
pub fn between(from: Vector, to: Vector) -> Cable {
  length = (to - from).length()
  Cable { name: "", start: from, direction: (to - from) / length, length, height: 0.0 }
}

// The wires that hold the sphere off.
pub fn counted(plan: Plan) -> List<Cable> { plan.counted_wires().map(wire => Cable(plan, wire)) }

pub fn Cable.at(self, along: F64, aside: F64 = 0.0) -> Vector {
  @start + @direction * along + @direction.quarter_turned() * aside
}

pub fn Cable.end(self) -> Vector { @at(@length) }

pub fn Cable.along(self, place: Vector) -> F64 {
  (place.x - @start.x) * @direction.x + (place.y - @start.y) * @direction.y
}

// This is positive to the right of the wire, as it's seen from its start.
pub fn Cable.aside(self, place: Vector) -> F64 {
  (place.y - @start.y) * @direction.x - (place.x - @start.x) * @direction.y
}

pub fn Cable.nearest_to(self, place: Vector) -> Vector { @at(@along(place).clamp(0.0, @length)) }

pub fn Cable.distance_to(self, place: Vector) -> F64 {
  (along, aside) = (@along(place), @aside(place))
  beyond = max(0.0, max(-along, along - @length))
  (beyond * beyond + aside * aside).sqrt()
}

// The least distance between the two on the plan, which is 0 if they cross.
pub fn Cable.gap_to(self, other: Cable) -> F64 {
  if @aside(other.start) * @aside(other.end()) < 0.0
      and other.aside(@start) * other.aside(@end()) < 0.0 {
    return 0.0
  }

  min(
    min(@distance_to(other.start), @distance_to(other.end())),
    min(other.distance_to(@start), other.distance_to(@end())),
  )
}
