// If masts and wires are only added or raised, nothing that was protected becomes exposed.
part of plans

// Each mast is where it was and at least as tall, and each wire that counted still does, no lower.
pub spec fn only_rises(earlier: Plan, later: Plan) -> Bool {
  later.radius == earlier.radius
    and every mast in earlier.pieces {
      mast.kind != :mast or any piece in later.pieces { is_raised(mast, piece) }
    }
    and every wire in earlier.wires {
      wire.height > earlier.radius
        or any other in later.wires { is_lifted(wire, other) and other.height <= later.radius }
    }
}

spec fn is_lifted(wire: Wire, other: Wire) -> Bool {
  other.height >= wire.height and other == Wire { ..wire, height: other.height }
}

proof fn rising_exposes_nothing(earlier: Plan, later: Plan) {
  claim every point: Point {
    if only_rises(earlier, later) and is_exposed(later.shield(), point) {
      is_exposed(earlier.shield(), point)
    }
  } by {
    rising_includes(earlier, later)
    sphere.protection_only_grows(earlier.shield(), later.shield(), point)
  }
}

proof fn rising_includes(earlier: Plan, later: Plan) {
  require only_rises(earlier, later)
  claim sphere.includes(later.shield(), earlier.shield())

  prove every wire in earlier.wires {
    every other in later.wires {
      if is_lifted(wire, other) { sphere.runs_over(later.strand(other), earlier.strand(wire)) }
    }
  }
}

// So an item that passed still does.
pub proof fn stays_protected(earlier: Plan, later: Plan, item: Piece) {
  require only_rises(earlier, later) and later.spacing == earlier.spacing
  claim if protects(earlier, item) { protects(later, item) }

  rising_exposes_nothing(earlier, later)
}
