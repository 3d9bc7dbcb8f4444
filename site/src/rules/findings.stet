// The verdict on each item of equipment.
import ./metres { Metres }
import ./pieces { Height, Piece, max_height }
import ./plans { Plan }
import ./sampling { Block, Grid, all_protected, sample_count }
import ./space { Point }
import ./sphere { Shield, is_exposed }
import ./strike

pub data Finding {
  item: Piece,
  grid: Grid,
  exposed: List<Block>,
  // How tall the item could be with all of its top protected, between the samples too. It's none if
  // the sphere reaches the ground there.
  safe_height: Height?,
  // The item passes, but only because the sphere touches it where there's no sample.
  is_touched_between_samples: Bool,
}

pub fn Finding.is_protected(self) -> Bool { @exposed.is_empty() }

pub fn Finding.samples(self) -> Int { sample_count(@grid.whole()) }

pub fn Finding.exposed_samples(self) -> Int { @exposed.sum(sample_count) }

pub fn Finding.margin(self) -> Metres? { (try @safe_height) - @item.height }

pub fn assess(plan: Plan) -> List<Finding> {
  // Every item appears exactly once.
  claim result.map(finding => finding.item) == plan.equipment()
  claim every item in plan.equipment() { result.count(finding => finding.item.id == item.id) == 1 }
  claim every piece in plan.pieces {
    piece.kind == :mast or piece.kind == :road or result.any(finding => finding.item == piece)
  }

  // No item is listed as plainly protected while the sphere can touch any point of its top.
  claim every finding in result {
    if finding.is_protected() and not finding.is_touched_between_samples {
      is_safe_at(plan.shield(), finding.item, finding.item.height)
    }
  }

  // An item passes when all of its samples do, and only then.
  claim every finding in result {
    finding.grid == plan.grid(finding.item)
      and finding.is_protected() == all_protected(plan.shield(), finding.grid, finding.grid.whole())
  }

  shield = plan.shield()
  plan.equipment().map(item => {
    grid = plan.grid(item)
    exposed = sampling.exposed_blocks(shield, grid, grid.whole())
    Finding {
      item,
      grid,
      exposed,
      safe_height: safe_height(shield, item),
      is_touched_between_samples: exposed.is_empty() and strike.find(shield, grid.top) is not none,
    }
  })
}

spec fn is_safe_at(shield: Shield, item: Piece, height: Height) -> Bool {
  every point: Point {
    if item.top_at(height).has(point) { not is_exposed(shield, point) }
  }
}

fn safe_height(shield: Shield, item: Piece) -> Height? {
  claim if result is some(height) { is_safe_at(shield, item, height) }

  var safe: Height? = none
  var low = 0, high = max_height.units
  while low <= high {
    middle: Height = Metres.units((low + high) / 2)
    if strike.find(shield, item.top_at(middle)) is none {
      safe = middle
      low = middle.units + 1
    } else {
      high = middle.units - 1
    }
  }

  safe
}
