// How much higher one mast or wire has to be to protect an exposed item, and whether a wire that's
// too high to count would protect it once lowered.
import ./findings { assess }
import ./metres { Metres }
import ./outcomes { exposed_items }
import ./pieces { Height, Piece }
import ./plans { Plan, protects }
import ./sampling
import ./sphere { is_exposed }
import ./supports { Support }
import ./wires { Wire }

// `height` is the least at which the support protects the item, or none if no increase does.
pub data Remedy { support: Support, item: Piece, height: Height? }

pub fn Remedy.increase(self) -> Metres? { (try @height) - @support.height() }

// The plan as Raise would leave it.
fn raised(plan: Plan, support: Support, height: Height) -> Plan {
  require plan.has(support) and height >= support.height()

  var changed = copy plan
  changed.raise(support, height)
  changed
}

// The plan as it would be if this were typed as the wire's fixing height, or none if that's
// refused.
fn refixed(plan: Plan, wire: Wire, height: Height) -> Plan? {
  claim (result is none) == (plan.objection_to_wire(Wire { ..wire, height }) is not none)
  claim if result is some(changed) {
    changed.wires.has(Wire { ..wire, height }) and changed.pieces == plan.pieces
  }

  var changed = copy plan
  changed.put_wire(Wire { ..wire, height }) catch _ { return none }
  changed
}

// It's a wire that's above the radius, and it would cover the item if it were fixed there.
spec fn helps_if_lowered(plan: Plan, support: Support, item: Piece) -> Bool {
  opaque
  support is :wire(wire)
    and wire.height > plan.radius
    and refixed(plan, wire, plan.radius) is some(changed)
    and protects(changed, item)
}

fn covers_if_lowered(plan: Plan, support: Support, item: Piece) -> Bool {
  claim result == helps_if_lowered(plan, support, item)

  :wire(wire) = support else return false
  if wire.counts_under(plan.radius) { return false }
  lowered = refixed(plan, wire, plan.radius) else return false
  grid = lowered.grid(item)
  sampling.passes(lowered.shield(), grid, grid.whole())
}

// The other masts and wires that Raise would take up too, at their new heights.
pub fn taken_along(plan: Plan, support: Support, height: Height) -> List<Support> {
  require plan.has(support) and height >= support.height()
  claim every other: Support {
    result.has(other)
      == (other.id() != support.id()
        and raised(plan, support, height).has(other)
        and not plan.has(other))
  }

  raised(plan, support, height)
    .supports()
    .filter(it => it.id() != support.id() and not plan.has(it))
}

spec fn can_go_to(plan: Plan, support: Support, height: Height) -> Bool {
  plan.has(support) and support.height() <= height <= plan.ceiling(support)
}

// The remedy's height is enough, and no lower one is. If it has none, no increase is enough.
spec fn is_least(plan: Plan, remedy: Remedy) -> Bool {
  (if remedy.height is some(least) { can_go_to(plan, remedy.support, least) })
    and every height: Height {
      if can_go_to(plan, remedy.support, height) {
        protects(raised(plan, remedy.support, height), remedy.item)
          == (remedy.height is some(least) and height >= least)
      }
    }
}

spec fn is_in_order(listed: [Remedy]) -> Bool {
  every later in 0..listed.size {
    every earlier in 0..later {
      if listed[later].increase() is some(more) {
        listed[earlier].increase() is some(less)
          and less <= more
          and if less == more and listed[later].support is :mast(_) {
            listed[earlier].support is :mast(_)
          }
      }
    }
  }
}

// What one support can do for some items. `increase` is the least that covers all of the `possible`
// at once. No increase covers the rest, but a wire would cover those in `if_lowered` at the radius.
pub data Advice {
  possible: List<Remedy>,
  if_lowered: List<Piece>,
  beyond: List<Piece>,
  increase: Metres?,
}

spec fn can_cover(plan: Plan, support: Support, item: Piece) -> Bool {
  any height: Height {
    can_go_to(plan, support, height) and protects(raised(plan, support, height), item)
  }
}

pub fn advise_support(plan: Plan, support: Support, items: [Piece]) -> Advice {
  require plan.has(support)

  // Each item is in one of the lists.
  claim result.possible.size + result.if_lowered.size + result.beyond.size == items.size
  claim every item in items {
    result.beyond.has(item)
      or result.if_lowered.has(item)
      or result.possible.any(it => it.item == item)
  }

  claim every item in result.beyond {
    items.has(item)
      and not can_cover(plan, support, item)
      and not helps_if_lowered(plan, support, item)
  }

  claim every item in result.if_lowered {
    items.has(item) and helps_if_lowered(plan, support, item)
  }

  claim every remedy in result.possible {
    remedy.support == support
      and items.has(remedy.item)
      and remedy.height is not none
      and is_least(plan, remedy)
  }

  claim is_in_order(result.possible)

  // The increase covers every item that the support can, and no smaller one does.
  claim (result.increase is none) == result.possible.is_empty()
  claim if result.increase is some(increase) {
    0 <= increase.units <= plan.ceiling(support).units - support.height().units
      and every height: Height {
        if can_go_to(plan, support, height) {
          (height.units >= support.height().units + increase.units)
            == every remedy in result.possible {
              protects(raised(plan, support, height), remedy.item)
            }
        }
      }
  }

  all = remedies(plan, [support], items)
  possible = all.filter(remedy => remedy.height is not none)
  rest = all.filter(remedy => remedy.height is none).map(remedy => remedy.item)
  (if_lowered, beyond) = split_by_lowering(plan, support, rest)
  prove all.count(it => it.height is not none) + all.count(it => it.height is none) == all.size
  prove every remedy in all { remedy.support == support and is_least(plan, remedy) }
  prove every remedy in all {
    if remedy.height is none { not can_cover(plan, support, remedy.item) }
  }

  Advice { increase: possible.last()?.increase(), possible, if_lowered, beyond }
}

fn split_by_lowering(plan: Plan, support: Support, items: [Piece]) -> (List<Piece>, List<Piece>) {
  claim result.0.size + result.1.size == items.size
  claim every item in items { result.0.has(item) or result.1.has(item) }
  claim every item in result.0 { items.has(item) and helps_if_lowered(plan, support, item) }
  claim every item in result.1 {
    items.has(item) and not helps_if_lowered(plan, support, item)
  }

  var covered = List<Piece>(), rest = List<Piece>()
  for item in items {
    if covers_if_lowered(plan, support, item) { covered.push(item) } else { rest.push(item) }
  }

  (covered, rest)
}

// The harm that the advice mustn't do. If it's said to cover all that's exposed, then taking it
// leaves no item on the site exposed.
pub proof fn taking_the_advice_protects_all(plan: Plan, support: Support, height: Height) {
  require plan.has(support)

  spec advice = advise_support(plan, support, exposed_items(assess(plan)))

  require advice.beyond.is_empty()
    and advice.increase is some(increase)
    and height.units == support.height().units + increase.units

  claim every item in raised(plan, support, height).equipment() {
    protects(raised(plan, support, height), item)
  } by {
    outcomes.just_the_exposed_are_listed(plan)
    prove every remedy in advice.possible { protects(raised(plan, support, height), remedy.item) }
    raising_exposes_nothing(plan, support, height, item)
    prove protects(plan, item) or exposed_items(assess(plan)).has(item)
    prove protects(plan, item) or advice.possible.any(it => it.item == item)
  }
}

// Another harm. If any fixing height would cover an exposed item, whether it's higher or lower, the
// wire's advice mustn't give up on the item, and the item's mustn't leave out the wire.
pub proof fn no_fixing_height_is_missed(plan: Plan, wire: Wire, height: Height, item: Piece) {
  require plan.wires.has(wire) and not protects(plan, item)
  require refixed(plan, wire, height) is some(changed) and protects(changed, item)
  claim every items: List<Piece> {
    not advise_support(plan, :wire(wire), items).beyond.has(item)
  }

  claim wires_to_lower(plan, item).has(wire)
    or advise_item(plan, item).any(remedy => remedy.support == :wire(wire))

  some_advice_covers(plan, wire, height, item)
}

proof fn some_advice_covers(plan: Plan, wire: Wire, height: Height, item: Piece) {
  require plan.wires.has(wire) and not protects(plan, item)
  require refixed(plan, wire, height) is some(changed) and protects(changed, item)
  claim can_cover(plan, :wire(wire), item) or helps_if_lowered(plan, :wire(wire), item)

  spec typed = refixed(plan, wire, height) else plan
  if height > plan.radius {
    // There it would count for nothing, and so couldn't have covered the item.
    stays_protected(typed, plan, item)
  } else if wire.height > plan.radius {
    stays_protected(typed, refixed(plan, wire, plan.radius) else plan, item)
  } else {
    stays_protected(typed, raised(plan, :wire(wire), plan.ceiling(:wire(wire))), item)
  }
}

proof fn stays_protected(earlier: Plan, later: Plan, item: Piece) {
  require plans.only_rises(earlier, later) and later.spacing == earlier.spacing
  claim if protects(earlier, item) { protects(later, item) }

  plans.rising_exposes_nothing(earlier, later)
}

proof fn raising_exposes_nothing(plan: Plan, support: Support, height: Height, item: Piece) {
  require can_go_to(plan, support, height)
  claim if protects(plan, item) { protects(raised(plan, support, height), item) }
  claim if raised(plan, support, height).equipment().has(item) { plan.equipment().has(item) }

  prove plans.only_rises(plan, raised(plan, support, height))

  plans.rising_exposes_nothing(plan, raised(plan, support, height))
}

// The masts and wires that could cover the item, with the smallest increase first, and masts first
// on a tie.
pub fn advise_item(plan: Plan, item: Piece) -> List<Remedy> {
  claim every remedy in result {
    plan.has(remedy.support)
      and remedy.item == item
      and remedy.height is not none
      and is_least(plan, remedy)
  }

  claim every support: Support {
    if can_cover(plan, support, item) { result.any(remedy => remedy.support == support) }
  }

  claim is_in_order(result)

  remedies(plan, plan.supports(), [item]).filter(remedy => remedy.height is not none)
}

// The wires that are above the radius, and that would each cover the item if fixed there.
pub fn wires_to_lower(plan: Plan, item: Piece) -> List<Wire> {
  claim every wire: Wire {
    result.has(wire) == (plan.wires.has(wire) and helps_if_lowered(plan, :wire(wire), item))
  }

  plan.wires.filter(wire => covers_if_lowered(plan, :wire(wire), item))
}

// A remedy for each pair of a support and an item, with the smallest increase first.
fn remedies(plan: Plan, supports: [Support], items: [Piece]) -> List<Remedy> {
  proved require every support in supports { plan.has(support) }
  claim every remedy in result { is_least(plan, remedy) }

  // Each pair is there, and nothing else is.
  claim result.size == supports.size * items.size
  claim every remedy in result { supports.has(remedy.support) and items.has(remedy.item) }
  claim every support in supports {
    every item in items {
      any remedy in result { remedy.support == support and remedy.item == item }
    }
  }

  claim is_in_order(result)

  var found = List<Remedy>()
  for support in supports {
    for item in items { found.push(remedy_for(plan, support, item)) }
  }

  found.sorted_by(it => (it.height is none, it.increase() else 0.0, it.support is :wire(_)))
}

fn remedy_for(plan: Plan, support: Support, item: Piece) -> Remedy {
  proved require plan.has(support)
  claim result.support == support and result.item == item and is_least(plan, result)

  Remedy { support, item, height: least_height(plan, support, item) }
}

spec fn covers(plan: Plan, support: Support, height: Height, item: Piece) -> Bool {
  opaque
  can_go_to(plan, support, height) and protects(raised(plan, support, height), item)
}

fn least_height(plan: Plan, support: Support, item: Piece) -> Height? {
  proved require plan.has(support)
  claim if result is some(least) { can_go_to(plan, support, least) }

  // The answer is enough, and no lower height is. If there's no answer, no height is enough.
  claim every height: Height {
    if can_go_to(plan, support, height) {
      covers(plan, support, height, item) == (result is some(least) and height >= least)
    }
  }

  (grid, ceiling) = (plan.grid(item), plan.ceiling(support))
  if support.height() > ceiling { return none }
  var low = support.height().units, high = ceiling.units + 1
  while low < high {
    invariant support.height().units <= low <= high <= ceiling.units + 1
    invariant every height: Height {
      if height.units < low { not covers(plan, support, height, item) }
    }

    invariant every height: Height {
      if high <= height.units <= ceiling.units { covers(plan, support, height, item) }
    }

    // Most supports are too far away to help, and trying the highest first settles those at once.
    trial: Height = if high > ceiling.units { ceiling } else { Metres.units((low + high) / 2) }
    proof higher_covers_too(plan, support, trial, item)
    if sampling.passes(raised(plan, support, trial).shield(), grid, grid.whole()) {
      high = trial.units
    } else {
      low = trial.units + 1
    }
  }

  if high > ceiling.units { none } else { Metres.units(high) }
}

// This is why one trial settles every height above it, or every height below it.
proof fn higher_covers_too(plan: Plan, support: Support, height: Height, item: Piece) {
  require can_go_to(plan, support, height)
  claim every other: Height {
    if height <= other <= plan.ceiling(support) and covers(plan, support, height, item) {
      covers(plan, support, other, item)
    }
  } by {
    raising_keeps_cover(plan, support, height, other, item)
  }

  claim every other: Height {
    if other <= height and covers(plan, support, other, item) {
      covers(plan, support, height, item)
    }
  }
}

proof fn raising_keeps_cover(
  plan: Plan,
  support: Support,
  lower: Height,
  higher: Height,
  item: Piece,
) {
  require lower <= higher <= plan.ceiling(support) and covers(plan, support, lower, item)
  claim covers(plan, support, higher, item)

  prove plans.only_rises(raised(plan, support, lower), raised(plan, support, higher))

  plans.rising_exposes_nothing(raised(plan, support, lower), raised(plan, support, higher))
}
