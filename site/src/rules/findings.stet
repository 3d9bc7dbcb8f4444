// The verdict on each item of equipment.
import ./metres { Metres }
import ./pieces { Height, Piece, max_height }
import ./plans { Plan }
import ./sampling { Block, Grid, Index, all_protected, exposed_in, sample_count }
import ./space { Point }
import ./sphere { Shield, is_exposed }
import ./strike

pub data Finding {
  item: Piece,
  grid: Grid,
  exposed: List<Block>,
  // How tall the item could be with all of its top protected, between the samples too. It's none if
  // the sphere reaches the ground there.
  safe_height: Height?,
  // The item passes, but only because the sphere touches it where there's no sample.
  is_touched_between_samples: Bool,
}

pub fn Finding.is_protected(self) -> Bool { @exposed.is_empty() }

pub fn Finding.samples(self) -> Int { sample_count(@grid.whole()) }

pub fn Finding.exposed_samples(self) -> Int { @exposed.sum(sample_count) }

pub fn Finding.margin(self) -> Metres? { (try @safe_height) - @item.height }

pub fn assess(plan: Plan) -> List<Finding> {
  // Every item appears exactly once.
  claim result.map(finding => finding.item) == plan.equipment()
  claim every item in plan.equipment() { result.count(finding => finding.item.id == item.id) == 1 }
  claim every piece in plan.pieces {
    piece.kind == :mast or piece.kind == :road or result.any(finding => finding.item == piece)
  }

  // No item is listed as plainly protected while the sphere can touch any point of its top.
  claim every finding in result {
    if finding.is_protected() and not finding.is_touched_between_samples {
      is_safe_at(plan.shield(), finding.item, finding.item.height)
    }
  }

  // An item passes when all of its samples do, and only then.
  claim every finding in result {
    finding.grid == plan.grid(finding.item)
      and finding.is_protected() == all_protected(plan.shield(), finding.grid, finding.grid.whole())
  }

  claim every finding in result { lists_exposed_samples(plan.shield(), finding) }
  claim every finding in result {
    finding.exposed_samples() == exposed_in(plan.shield(), finding.grid, finding.grid.whole())
  }

  claim every finding in result { is_marked_rightly(plan.shield(), finding) }
  claim every finding in result {
    is_greatest_safe(plan.shield(), finding.item, finding.safe_height)
  }

  prove every item in plan.equipment() { plan.equipment().count(it => it.id == item.id) == 1 }
  shield = plan.shield()
  plan.equipment().map(item => judge(shield, item, plan.grid(item)))
}

fn judge(shield: Shield, item: Piece, grid: Grid) -> Finding {
  proved require grid.top == item.top_at(item.height)
  claim result.item == item and result.grid == grid
  claim result.is_protected() == all_protected(shield, grid, grid.whole())
  claim lists_exposed_samples(shield, result)
  claim result.exposed_samples() == exposed_in(shield, grid, grid.whole())
  claim is_marked_rightly(shield, result)
  claim is_greatest_safe(shield, item, result.safe_height)

  exposed = sampling.exposed_blocks(shield, grid, grid.whole())
  Finding {
    item,
    grid,
    exposed,
    safe_height: safe_height(shield, item),
    is_touched_between_samples: exposed.is_empty() and strike.find(shield, grid.top) is not none,
  }
}

// Each exposed sample is in just one of the finding's blocks, and nothing else is in any.
spec fn lists_exposed_samples(shield: Shield, finding: Finding) -> Bool {
  every column: Index {
    every row: Index {
      finding.exposed.count(block => block.has(column, row))
        == if finding.grid.whole().has(column, row)
            and is_exposed(shield, finding.grid.sample(column, row)) {
              1
            } else {
              0
            }
    }
  }
}

// An item has the mark if it passes though the sphere can touch its top, and only then.
spec fn is_marked_rightly(shield: Shield, finding: Finding) -> Bool {
  finding.is_touched_between_samples
    == (finding.is_protected() and not is_safe_at(shield, finding.item, finding.item.height))
}

// The whole footprint is protected at each height up to this one, and at none above it.
spec fn is_greatest_safe(shield: Shield, item: Piece, safe: Height?) -> Bool {
  every height: Height {
    is_safe_at(shield, item, height) == (safe is some(most) and height <= most)
  }
}

pub spec fn is_safe_at(shield: Shield, item: Piece, height: Height) -> Bool {
  every point: Point {
    if item.top_at(height).has(point) { not is_exposed(shield, point) }
  }
}

fn safe_height(shield: Shield, item: Piece) -> Height? {
  claim is_greatest_safe(shield, item, result)

  var safe: Height? = none
  var low = 0, high = max_height.units
  while low <= high {
    // The heights from `low` to `high` are those that no trial has settled yet.
    invariant 0 <= low <= high + 1 <= max_height.units + 1
    invariant if safe is some(most) { most.units == low - 1 } else { low == 0 }
    invariant every height: Height {
      if height.units < low { is_safe_at(shield, item, height) }
    }

    invariant every height: Height {
      if height.units > high { not is_safe_at(shield, item, height) }
    }

    middle: Height = Metres.units((low + high) / 2)
    proof lower_is_safe_too(shield, item, middle)
    if strike.find(shield, item.top_at(middle)) is none {
      safe = middle
      low = middle.units + 1
    } else {
      high = middle.units - 1
    }
  }

  safe
}

// This is why one trial settles every height below it, or every height above it.
proof fn lower_is_safe_too(shield: Shield, item: Piece, height: Height) {
  claim every other: Height {
    if other <= height and is_safe_at(shield, item, height) { is_safe_at(shield, item, other) }
  } by {
    lowering_keeps_safe(shield, item, other, height)
  }

  claim every other: Height {
    if other >= height and is_safe_at(shield, item, other) { is_safe_at(shield, item, height) }
  }
}

proof fn lowering_keeps_safe(shield: Shield, item: Piece, lower: Height, higher: Height) {
  require lower <= higher and is_safe_at(shield, item, higher)
  claim is_safe_at(shield, item, lower)

  prove every point: Point {
    if item.top_at(lower).has(point) { not is_exposed(shield, point) }
  } by {
    sphere.exposure_reaches_up(shield, point, Point { ..point, z: item.top_at(higher).height })
  }
}
