// Whether a wire that's too high to count would cover an item, if it were fixed at the radius.
import ./pieces { Height, Piece }
import ./plans { Plan, protects }
import ./sampling
import ./supports { Support }
import ./wires { Wire }

// The plan as it would be if this were typed as the wire's fixing height, or none if that's
// refused.
internal fn refixed(plan: Plan, wire: Wire, height: Height) -> Plan? {
  claim (result is none) == (plan.objection_to_wire(Wire { ..wire, height }) is not none)
  claim if result is some(changed) {
    changed.wires.has(Wire { ..wire, height }) and changed.pieces == plan.pieces
  }

  var changed = copy plan
  changed.put_wire(Wire { ..wire, height }) catch _ { return none }
  changed
}

// It's a wire that's above the radius, and it would cover the item if it were fixed there.
internal spec fn helps_if_lowered(plan: Plan, support: Support, item: Piece) -> Bool {
  opaque
  support is :wire(wire)
    and wire.height > plan.radius
    and refixed(plan, wire, plan.radius) is some(changed)
    and protects(changed, item)
}

fn covers_if_lowered(plan: Plan, support: Support, item: Piece) -> Bool {
  claim result == helps_if_lowered(plan, support, item)

  :wire(wire) = support else return false
  if wire.counts_under(plan.radius) { return false }
  lowered = refixed(plan, wire, plan.radius) else return false
  grid = lowered.grid(item)
  sampling.passes(lowered.shield(), grid, grid.whole())
}

// The items that lowering the support would cover, and then the rest.
internal fn split_by_lowering(
  plan: Plan,
  support: Support,
  items: [Piece],
) -> (List<Piece>, List<Piece>) {
  claim result.0.size + result.1.size == items.size
  claim every item in items { result.0.has(item) or result.1.has(item) }
  claim every item in result.0 { items.has(item) and helps_if_lowered(plan, support, item) }
  claim every item in result.1 {
    items.has(item) and not helps_if_lowered(plan, support, item)
  }

  var covered = List<Piece>(), rest = List<Piece>()
  for item in items {
    if covers_if_lowered(plan, support, item) { covered.push(item) } else { rest.push(item) }
  }

  (covered, rest)
}

// The wires that are above the radius, and that would each cover the item if fixed there.
pub fn wires_to_lower(plan: Plan, item: Piece) -> List<Wire> {
  claim every wire: Wire {
    result.has(wire) == (plan.wires.has(wire) and helps_if_lowered(plan, :wire(wire), item))
  }

  plan.wires.filter(wire => covers_if_lowered(plan, :wire(wire), item))
}
