// Two harms that the advice mustn't do.
part of advice

// If it's said to cover all that's exposed, then taking it leaves no item on the site exposed.
pub proof fn taking_the_advice_protects_all(plan: Plan, support: Support, height: Height) {
  require plan.has(support)

  spec advice = advise_support(plan, support, exposed_items(assess(plan)))

  require advice.beyond.is_empty()
    and advice.increase is some(increase)
    and height.units == support.height().units + increase.units

  claim every item in raised(plan, support, height).equipment() {
    protects(raised(plan, support, height), item)
  } by {
    outcomes.just_the_exposed_are_listed(plan)
    prove every remedy in advice.possible { covers(plan, support, height, remedy.item) }
    raise_only_rises(plan, support, height)
    stays_protected(plan, raised(plan, support, height), item)
    prove protects(plan, item) or exposed_items(assess(plan)).has(item)
    prove protects(plan, item) or advice.possible.any(it => it.item == item)
  }
}

// Raise lowers nothing, and brings no new item onto the site.
proof fn raise_only_rises(plan: Plan, support: Support, height: Height) {
  require can_go_to(plan, support, height)
  claim plans.only_rises(plan, raised(plan, support, height))
  claim every item in raised(plan, support, height).equipment() { plan.equipment().has(item) }
}

// If any fixing height would cover an exposed item, whether it's higher or lower, the wire's
// advice mustn't give up on the item, and the item's mustn't leave out the wire.
pub proof fn no_fixing_height_is_missed(plan: Plan, wire: Wire, height: Height, item: Piece) {
  require plan.wires.has(wire) and not protects(plan, item)
  require refixed(plan, wire, height) is some(changed) and protects(changed, item)
  claim every items: List<Piece> {
    not advise_support(plan, :wire(wire), items).beyond.has(item)
  }

  claim wires_to_lower(plan, item).has(wire)
    or advise_item(plan, item).any(remedy => remedy.support == :wire(wire))

  some_advice_covers(plan, wire, height, item)
}

proof fn some_advice_covers(plan: Plan, wire: Wire, height: Height, item: Piece) {
  require plan.wires.has(wire) and not protects(plan, item)
  require refixed(plan, wire, height) is some(changed) and protects(changed, item)
  claim can_cover(plan, :wire(wire), item) or helps_if_lowered(plan, :wire(wire), item)

  spec typed = refixed(plan, wire, height) else plan
  if height > plan.radius {
    // There it would count for nothing, and so couldn't have covered the item.
    stays_protected(typed, plan, item)
  } else if wire.height > plan.radius {
    stays_protected(typed, refixed(plan, wire, plan.radius) else plan, item)
  } else {
    stays_protected(typed, raised(plan, :wire(wire), plan.ceiling(:wire(wire))), item)
  }
}
