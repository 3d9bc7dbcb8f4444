// How much taller one mast has to be to protect an exposed item.
import ./findings { assess }
import ./metres { Metres }
import ./outcomes { exposed_items }
import ./pieces { Height, Id, Piece, max_height }
import ./plans { Plan, protects }
import ./sampling { Index, all_protected }
import ./space { Point }
import ./sphere { Shield, includes, is_exposed }

// `height` is the least at which the mast protects the item, or none if no allowed height does.
pub data Remedy { mast: Piece, item: Piece, height: Height? }

pub fn Remedy.increase(self) -> Metres? { (try @height) - @mast.height }

// The plan as Raise would leave it. Only the claims use this, since a trial needs just the shield.
fn raised(plan: Plan, mast: Piece, height: Height) -> Plan {
  var changed = copy plan
  _ = changed.put(Piece { ..mast, height }) catch _ {}
  changed
}

spec fn has_mast(plan: Plan, mast: Piece) -> Bool { mast.kind == :mast and plan.pieces.has(mast) }

// The remedy's height is enough, and no lower one is. If it has none, no height is enough.
spec fn is_least(plan: Plan, remedy: Remedy) -> Bool {
  (if remedy.height is some(least) { least >= remedy.mast.height }) and every height: Height {
    if height >= remedy.mast.height {
      protects(raised(plan, remedy.mast, height), remedy.item)
        == (remedy.height is some(least) and height >= least)
    }
  }
}

spec fn is_in_order(listed: [Remedy]) -> Bool {
  every later in 0..listed.size {
    every earlier in 0..later {
      if listed[later].increase() is some(more) {
        listed[earlier].increase() is some(less) and less <= more
      }
    }
  }
}

// What one mast can do for some items. No height covers those that are `beyond` it, and `increase`
// is the least that covers all of the others at once.
pub data Advice { possible: List<Remedy>, beyond: List<Piece>, increase: Metres? }

spec fn can_cover(plan: Plan, mast: Piece, item: Piece) -> Bool {
  any height: Height {
    height >= mast.height and protects(raised(plan, mast, height), item)
  }
}

pub fn advise_mast(plan: Plan, mast: Piece, items: [Piece]) -> Advice {
  require mast.kind == :mast and plan.pieces.has(mast)

  // Each item is in one list or the other.
  claim result.possible.size + result.beyond.size == items.size
  claim every item in items {
    result.beyond.has(item) or result.possible.any(it => it.item == item)
  }

  claim every item in result.beyond { items.has(item) and not can_cover(plan, mast, item) }
  claim every remedy in result.possible {
    remedy.mast == mast
      and items.has(remedy.item)
      and remedy.height is not none
      and is_least(plan, remedy)
  }

  claim is_in_order(result.possible)

  // The increase covers every item that the mast can, and no smaller one does.
  claim (result.increase is none) == result.possible.is_empty()
  claim if result.increase is some(increase) {
    0 <= increase.units <= max_height.units - mast.height.units and every height: Height {
      if height >= mast.height {
        (height.units >= mast.height.units + increase.units)
          == every remedy in result.possible { protects(raised(plan, mast, height), remedy.item) }
      }
    }
  }

  all = remedies(plan, [mast], items)
  possible = all.filter(remedy => remedy.height is not none)
  beyond = all.filter(remedy => remedy.height is none).map(remedy => remedy.item)
  prove all.count(it => it.height is not none) + all.count(it => it.height is none) == all.size
  prove every remedy in all { remedy.mast == mast and is_least(plan, remedy) }
  prove every remedy in all {
    if remedy.height is none { not can_cover(plan, mast, remedy.item) }
  }

  Advice { increase: possible.last()?.increase(), possible, beyond }
}

// The harm that the advice mustn't do. If it's said to cover all that's exposed, then taking it
// leaves no item on the site exposed.
pub proof fn taking_the_advice_protects_all(plan: Plan, mast: Piece, height: Height) {
  spec advice = advise_mast(plan, mast, exposed_items(assess(plan)))

  require has_mast(plan, mast)
  require advice.beyond.is_empty()
    and advice.increase is some(increase)
    and height.units == mast.height.units + increase.units

  claim every item in raised(plan, mast, height).equipment() {
    protects(raised(plan, mast, height), item)
  } by {
    outcomes.just_the_exposed_are_listed(plan)
    prove every remedy in advice.possible { protects(raised(plan, mast, height), remedy.item) }
    raising_exposes_nothing(plan, mast, height, item)
    prove protects(plan, item) or exposed_items(assess(plan)).has(item)
    prove protects(plan, item) or advice.possible.any(it => it.item == item)
  }
}

proof fn raising_exposes_nothing(plan: Plan, mast: Piece, height: Height, item: Piece) {
  require has_mast(plan, mast) and height >= mast.height
  claim if protects(plan, item) { protects(raised(plan, mast, height), item) }
  claim if raised(plan, mast, height).equipment().has(item) { plan.equipment().has(item) }
}

// The masts that could cover the item, with the smallest increase first.
pub fn advise_item(plan: Plan, item: Piece) -> List<Remedy> {
  claim every remedy in result {
    has_mast(plan, remedy.mast)
      and remedy.item == item
      and remedy.height is not none
      and is_least(plan, remedy)
  }

  claim every mast in plan.masts() {
    if can_cover(plan, mast, item) { result.any(remedy => remedy.mast == mast) }
  }

  claim is_in_order(result)

  remedies(plan, plan.masts(), [item]).filter(remedy => remedy.height is not none)
}

// A remedy for each pair of a mast and an item, with the smallest increase first.
fn remedies(plan: Plan, masts: [Piece], items: [Piece]) -> List<Remedy> {
  claim every remedy in result {
    if has_mast(plan, remedy.mast) { is_least(plan, remedy) }
  }

  // Each pair is there, and nothing else is.
  claim result.size == masts.size * items.size
  claim every remedy in result { masts.has(remedy.mast) and items.has(remedy.item) }
  claim every mast in masts {
    every item in items {
      any remedy in result { remedy.mast == mast and remedy.item == item }
    }
  }

  claim is_in_order(result)

  var found = List<Remedy>()
  for mast in masts {
    for item in items { found.push(remedy_for(plan, mast, item)) }
  }

  found.sorted_by(remedy => (remedy.height is none, remedy.increase() else 0.0))
}

fn remedy_for(plan: Plan, mast: Piece, item: Piece) -> Remedy {
  claim result.mast == mast and result.item == item
  claim if has_mast(plan, mast) { is_least(plan, result) }

  prove every height: Height {
    if has_mast(plan, mast) and height >= mast.height {
      covers(plan, mast.id, height, item) == protects(raised(plan, mast, height), item)
    }
  } by {
    trial_is_the_raised_plan(plan, mast, height)
  }

  Remedy { mast, item, height: least_height(plan, mast, item) }
}

// The plan's shield, if this mast had another height.
fn shield_with(plan: Plan, mast_id: Id, height: Height) -> Shield {
  tips = plan.masts()
    .map(mast => if mast.id == mast_id { Piece { ..mast, height }.tip() } else { mast.tip() })
  Shield { radius: metres.millimetres(plan.radius), tips }
}

spec fn covers(plan: Plan, mast_id: Id, height: Height, item: Piece) -> Bool {
  all_protected(shield_with(plan, mast_id, height), plan.grid(item), plan.grid(item).whole())
}

fn least_height(plan: Plan, mast: Piece, item: Piece) -> Height? {
  claim if result is some(least) { least >= mast.height }

  // The answer is enough, and no lower height is. If there's no answer, no height is enough.
  claim every height: Height {
    if height >= mast.height {
      covers(plan, mast.id, height, item) == (result is some(least) and height >= least)
    }
  }

  grid = plan.grid(item)
  var low = mast.height.units, high = max_height.units + 1
  while low < high {
    invariant mast.height.units <= low <= high <= max_height.units + 1
    invariant every height: Height {
      if mast.height.units <= height.units < low { not covers(plan, mast.id, height, item) }
    }

    invariant every height: Height {
      if height.units >= high { covers(plan, mast.id, height, item) }
    }

    // Most masts are too far away to help, and trying the tallest first settles those at once.
    trial: Height = if high > max_height.units {
      max_height
    } else {
      Metres.units((low + high) / 2)
    }

    proof taller_covers_too(plan, mast.id, trial, item)
    if sampling.passes(shield_with(plan, mast.id, trial), grid, grid.whole()) {
      high = trial.units
    } else {
      low = trial.units + 1
    }
  }

  Height.of(Metres.units(high))
}

// This is why one trial settles every height above it, or every height below it.
proof fn taller_covers_too(plan: Plan, mast_id: Id, height: Height, item: Piece) {
  claim every other: Height {
    if other >= height and covers(plan, mast_id, height, item) {
      covers(plan, mast_id, other, item)
    }
  } by {
    raising_keeps_cover(plan, mast_id, height, other, item)
  }

  claim every other: Height {
    if other <= height and covers(plan, mast_id, other, item) {
      covers(plan, mast_id, height, item)
    }
  }
}

proof fn raising_keeps_cover(plan: Plan, mast_id: Id, lower: Height, higher: Height, item: Piece) {
  require lower <= higher and covers(plan, mast_id, lower, item)
  claim covers(plan, mast_id, higher, item)

  (weaker, stronger) = (shield_with(plan, mast_id, lower), shield_with(plan, mast_id, higher))

  prove every point: Point {
    if is_exposed(stronger, point) { is_exposed(weaker, point) }
  } by {
    sphere.protection_only_grows(weaker, stronger, point)
  }
}

// The shield that the search tries is the one that the plan has once the mast is raised.
proof fn trial_is_the_raised_plan(plan: Plan, mast: Piece, height: Height) {
  require has_mast(plan, mast) and height >= mast.height
  claim raised(plan, mast, height).shield() == shield_with(plan, mast.id, height)
  claim raised(plan, mast, height).spacing == plan.spacing
}
