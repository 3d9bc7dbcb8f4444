// How much higher one mast or wire has to be to cover an exposed item.
import ./metres { Metres }
import ./pieces { Height, Piece }
import ./plans { Plan, protects, stays_protected }
import ./sampling
import ./supports { Support }

part proofs/heights

// The plan as Raise would leave it.
internal fn raised(plan: Plan, support: Support, height: Height) -> Plan {
  require plan.has(support) and height >= support.height()

  var changed = copy plan
  changed.raise(support, height)
  changed
}

internal spec fn can_go_to(plan: Plan, support: Support, height: Height) -> Bool {
  plan.has(support) and support.height() <= height <= plan.ceiling(support)
}

// With the support raised to this height, the item passes.
internal spec fn covers(plan: Plan, support: Support, height: Height, item: Piece) -> Bool {
  opaque
  can_go_to(plan, support, height) and protects(raised(plan, support, height), item)
}

internal spec fn can_cover(plan: Plan, support: Support, item: Piece) -> Bool {
  any height: Height { covers(plan, support, height, item) }
}

// `height` is the least at which the support protects the item, or none if no increase does.
pub data Remedy { support: Support, item: Piece, height: Height? }

pub fn Remedy.increase(self) -> Metres? { (try @height) - @support.height() }

// The remedy's height is enough, and no lower one is. If it has none, no increase is enough.
internal spec fn is_least(plan: Plan, remedy: Remedy) -> Bool {
  (if remedy.height is some(least) { can_go_to(plan, remedy.support, least) })
    and every height: Height {
      if can_go_to(plan, remedy.support, height) {
        covers(plan, remedy.support, height, remedy.item)
          == (remedy.height is some(least) and height >= least)
      }
    }
}

internal spec fn is_in_order(listed: [Remedy]) -> Bool {
  every later in 0..listed.size {
    every earlier in 0..later {
      if listed[later].increase() is some(more) {
        listed[earlier].increase() is some(less)
          and less <= more
          and if less == more and listed[later].support is :mast(_) {
            listed[earlier].support is :mast(_)
          }
      }
    }
  }
}

// A remedy for each pair of a support and an item, with the smallest increase first.
internal fn remedies(plan: Plan, supports: [Support], items: [Piece]) -> List<Remedy> {
  proved require every support in supports { plan.has(support) }
  claim every remedy in result { is_least(plan, remedy) }

  // Each pair is there, and nothing else is.
  claim result.size == supports.size * items.size
  claim every remedy in result { supports.has(remedy.support) and items.has(remedy.item) }
  claim every support in supports {
    every item in items {
      any remedy in result { remedy.support == support and remedy.item == item }
    }
  }

  claim is_in_order(result)

  var found = List<Remedy>()
  for support in supports {
    for item in items { found.push(remedy_for(plan, support, item)) }
  }

  found.sorted_by(it => (it.height is none, it.increase() else 0.0, it.support is :wire(_)))
}

fn remedy_for(plan: Plan, support: Support, item: Piece) -> Remedy {
  proved require plan.has(support)
  claim result.support == support and result.item == item and is_least(plan, result)

  Remedy { support, item, height: least_height(plan, support, item) }
}

fn least_height(plan: Plan, support: Support, item: Piece) -> Height? {
  proved require plan.has(support)
  claim if result is some(least) { can_go_to(plan, support, least) }

  // The answer is enough, and no lower height is. If there's no answer, no height is enough.
  claim every height: Height {
    if can_go_to(plan, support, height) {
      covers(plan, support, height, item) == (result is some(least) and height >= least)
    }
  }

  (grid, ceiling) = (plan.grid(item), plan.ceiling(support))
  if support.height() > ceiling { return none }
  var low = support.height().units, high = ceiling.units + 1
  while low < high {
    invariant support.height().units <= low <= high <= ceiling.units + 1
    invariant every height: Height {
      if height.units < low { not covers(plan, support, height, item) }
    }

    invariant every height: Height {
      if high <= height.units <= ceiling.units { covers(plan, support, height, item) }
    }

    // Most supports are too far away to help, and trying the highest first settles those at once.
    trial: Height = if high > ceiling.units { ceiling } else { Metres.units((low + high) / 2) }
    proof higher_covers_too(plan, support, trial, item)
    if sampling.passes(raised(plan, support, trial).shield(), grid, grid.whole()) {
      high = trial.units
    } else {
      low = trial.units + 1
    }
  }

  if high > ceiling.units { none } else { Metres.units(high) }
}

// The other masts and wires that Raise would take up too, at their new heights.
pub fn taken_along(plan: Plan, support: Support, height: Height) -> List<Support> {
  require plan.has(support) and height >= support.height()
  claim every other: Support {
    result.has(other)
      == (other.id() != support.id()
        and raised(plan, support, height).has(other)
        and not plan.has(other))
  }

  raised(plan, support, height)
    .supports()
    .filter(it => it.id() != support.id() and not plan.has(it))
}
