// How much taller one mast has to be to protect an exposed item.
import ./metres { Metres }
import ./pieces { Height, Id, Piece, max_height }
import ./plans { Plan }
import ./sampling { Index, all_protected }
import ./space { Point }
import ./sphere { Shield, includes, is_exposed }

// `height` is the least at which the mast protects the item, or none if no allowed height does.
pub data Remedy { mast: Piece, item: Piece, height: Height? }

pub fn Remedy.increase(self) -> Metres? { (try @height) - @mast.height }

// A remedy for each pair of a mast and an item, with the smallest increase first.
pub fn remedies(plan: Plan, masts: [Piece], items: [Piece]) -> List<Remedy> {
  var found = List<Remedy>()
  for mast in masts {
    for item in items {
      found.push(Remedy { mast, item, height: least_height(plan, mast, item) })
    }
  }

  found.sorted_by(remedy => (remedy.height is none, remedy.increase() else 0.0))
}

// The plan's shield, if this mast had another height.
fn shield_with(plan: Plan, mast_id: Id, height: Height) -> Shield {
  tips = plan.masts()
    .map(mast => if mast.id == mast_id { Piece { ..mast, height }.tip() } else { mast.tip() })
  Shield { radius: metres.millimetres(plan.radius), tips }
}

spec fn covers(plan: Plan, mast_id: Id, height: Height, item: Piece) -> Bool {
  all_protected(shield_with(plan, mast_id, height), plan.grid(item), plan.grid(item).whole())
}

fn least_height(plan: Plan, mast: Piece, item: Piece) -> Height? {
  claim if result is some(least) { least >= mast.height }

  // The answer is enough, and no lower height is. If there's no answer, no height is enough.
  claim every height: Height {
    if height >= mast.height {
      covers(plan, mast.id, height, item) == (result is some(least) and height >= least)
    }
  }

  grid = plan.grid(item)
  var low = mast.height.units, high = max_height.units + 1
  while low < high {
    invariant mast.height.units <= low <= high <= max_height.units + 1
    invariant every height: Height {
      if mast.height.units <= height.units < low { not covers(plan, mast.id, height, item) }
    }

    invariant every height: Height {
      if height.units >= high { covers(plan, mast.id, height, item) }
    }

    // Most masts are too far away to help, and trying the tallest first settles those at once.
    trial: Height = if high > max_height.units {
      max_height
    } else {
      Metres.units((low + high) / 2)
    }

    proof taller_covers_too(plan, mast.id, trial, item)
    if sampling.passes(shield_with(plan, mast.id, trial), grid, grid.whole()) {
      high = trial.units
    } else {
      low = trial.units + 1
    }
  }

  Height.of(Metres.units(high))
}

// This is why one trial settles every height above it, or every height below it.
proof fn taller_covers_too(plan: Plan, mast_id: Id, height: Height, item: Piece) {
  claim every other: Height {
    if other >= height and covers(plan, mast_id, height, item) {
      covers(plan, mast_id, other, item)
    }
  } by {
    raising_keeps_cover(plan, mast_id, height, other, item)
  }

  claim every other: Height {
    if other <= height and covers(plan, mast_id, other, item) {
      covers(plan, mast_id, height, item)
    }
  }
}

proof fn raising_keeps_cover(plan: Plan, mast_id: Id, lower: Height, higher: Height, item: Piece) {
  require lower <= higher and covers(plan, mast_id, lower, item)
  claim covers(plan, mast_id, higher, item)

  (weaker, stronger) = (shield_with(plan, mast_id, lower), shield_with(plan, mast_id, higher))
  prove every i in 0..weaker.tips.size {
    stronger.tips[i].x == weaker.tips[i].x
      and stronger.tips[i].y == weaker.tips[i].y
      and stronger.tips[i].z >= weaker.tips[i].z
  }

  prove every point: Point {
    if is_exposed(stronger, point) { is_exposed(weaker, point) }
  } by {
    sphere.protection_only_grows(weaker, stronger, point)
  }
}
