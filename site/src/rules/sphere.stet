// What "exposed" means in the rolling sphere method. These definitions never run. The code that
// does run is proved to agree with them.
import ./space { Point }
import ./strands { Strand, distance_squared }

pub type RadiusMm = Int where 1 <= it <= 100_000

// The sphere's radius, the tip of each mast, and each wire that counts. A mast stands straight up
// from level ground.
pub data Shield { radius: RadiusMm, tips: List<Point>, strands: List<Strand> = [] }

pub spec fn square(length: Int) -> Int { length * length }

// The mast may touch the sphere, with its tip or its side, but doesn't enter it.
pub spec fn clears(radius: Int, centre: Point, tip: Point) -> Bool {
  square(centre.x - tip.x) + square(centre.y - tip.y) + square(max(centre.z - tip.z, 0))
    >= square(radius)
}

// The same goes for the nearest point of a wire, which needn't be on a whole millimetre.
pub spec fn clears_wire(radius: Int, centre: Point, strand: Strand) -> Bool {
  distance_squared(strand, centre.x, centre.y) + square(max(centre.z - strand.start.z, 0))
    >= square(radius)
}

// The sphere can be here, since neither the ground, a mast nor a wire is in its way.
pub spec fn fits(shield: Shield, centre: Point) -> Bool {
  centre.z >= shield.radius
    and every tip in shield.tips { clears(shield.radius, centre, tip) }
    and every strand in shield.strands { clears_wire(shield.radius, centre, strand) }
}

pub spec fn touches(radius: Int, centre: Point, point: Point) -> Bool {
  square(centre.x - point.x) + square(centre.y - point.y) + square(centre.z - point.z)
    <= square(radius)
}

pub spec fn is_exposed(shield: Shield, point: Point) -> Bool {
  any centre: Point {
    fits(shield, centre) and touches(shield.radius, centre, point)
  }
}

// Each mast and wire of `weaker` is in `stronger` too, and is at least as high there.
pub spec fn includes(stronger: Shield, weaker: Shield) -> Bool {
  stronger.radius == weaker.radius
    and every tip in weaker.tips {
      any other in stronger.tips { is_over(other, tip) }
    }
    and every strand in weaker.strands {
      any other in stronger.strands { runs_over(other, strand) }
    }
}

pub spec fn is_over(upper: Point, lower: Point) -> Bool {
  upper.x == lower.x and upper.y == lower.y and upper.z >= lower.z
}

pub spec fn runs_over(upper: Strand, lower: Strand) -> Bool {
  is_over(upper.start, lower.start) and upper.east == lower.east and upper.south == lower.south
}

// Neither adding masts or wires nor raising them exposes a point that was protected.
pub proof fn protection_only_grows(weaker: Shield, stronger: Shield, point: Point) {
  require includes(stronger, weaker)
  claim if not is_exposed(weaker, point) { not is_exposed(stronger, point) }

  prove every centre: Point {
    if fits(stronger, centre) { fits(weaker, centre) }
  } by {
    prove every strand in weaker.strands { clears_wire(weaker.radius, centre, strand) } by {
      prove every other in stronger.strands {
        if runs_over(other, strand) { clears_wire(weaker.radius, centre, strand) }
      } by {
        lower_wire_clears(weaker.radius, centre, other, strand)
      }
    }
  }
}

proof fn lower_wire_clears(radius: Int, centre: Point, upper: Strand, lower: Strand) {
  require runs_over(upper, lower) and clears_wire(radius, centre, upper)
  claim clears_wire(radius, centre, lower)

  square_grows(max(centre.z - upper.start.z, 0), max(centre.z - lower.start.z, 0))
}

// Whatever is above an exposed point is exposed too, since the sphere can always be lifted.
pub proof fn exposure_reaches_up(shield: Shield, point: Point, above: Point) {
  require above.x == point.x and above.y == point.y and above.z >= point.z
  claim if is_exposed(shield, point) { is_exposed(shield, above) }

  prove every centre: Point {
    if fits(shield, centre) and touches(shield.radius, centre, point) { is_exposed(shield, above) }
  } by {
    lifted = Point { ..centre, z: max(centre.z, above.z) }
    lifting_fits(shield, centre, lifted)
    square_grows(lifted.z - above.z, centre.z - point.z)
  }
}

proof fn lifting_fits(shield: Shield, centre: Point, lifted: Point) {
  require fits(shield, centre)
  require lifted.x == centre.x and lifted.y == centre.y and lifted.z >= centre.z
  claim fits(shield, lifted)
}

pub proof fn square_grows(smaller: Int, larger: Int) {
  require smaller.abs() <= larger.abs()
  claim square(smaller) <= square(larger)
}
