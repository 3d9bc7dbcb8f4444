// A wire that's fixed at a mast's top follows it, when that mast's height changes.
part of plans

spec fn is_at_top(plan: Plan, wire: Wire, mast: Id) -> Bool {
  wire.hangs_from(mast)
    and any piece in plan.pieces { piece.id == mast and piece.height == wire.height }
}

// The wires are as they were, but for the heights of those that were at the mast's top.
spec fn keeps_wires(earlier: Plan, later: Plan, mast: Id) -> Bool {
  later.wires.size == earlier.wires.size and every i in 0..earlier.wires.size {
    later.wires[i] == Wire { ..earlier.wires[i], height: later.wires[i].height }
      and (later.wires[i] == earlier.wires[i] or is_at_top(earlier, earlier.wires[i], mast))
  }
}

// The wire as it would hang if a mast were given a new height. Only one at that mast's top moves.
fn Plan.carried(self, wire: Wire, mast: Id, height: Height) -> Wire {
  require @wires.has(wire)
  claim never panics
  claim result == Wire { ..wire, height: result.height }
  claim if not is_at_top(self, wire, mast) { result == wire }

  // It comes all the way down, and goes up as far as it can.
  claim if is_at_top(self, wire, mast) and height <= wire.height { result.height == height }
  claim if is_at_top(self, wire, mast) and height > wire.height {
    wire.height <= result.height <= height
      and (result.height == height or result.height == @radius or any other in @pieces {
        other.id != mast and wire.hangs_from(other.id) and other.height == result.height
      })
  }

  claim every other in @pieces {
    if other.id != mast and wire.hangs_from(other.id) { result.height <= other.height }
  }

  claim if wire.height <= @radius { result.height <= @radius }

  if not wire.hangs_from(mast) { return wire }
  (from, to) = @ends(wire)
  (own, other) = if from.id == mast { (from, to) } else { (to, from) }
  if wire.height != own.height { return wire }

  // Past the radius it would stop counting, and a taller mast must never expose anything.
  limit = if wire.counts_under(@radius) { min(other.height, @radius) } else { other.height }
  Wire { ..wire, height: min(height, limit) }
}
