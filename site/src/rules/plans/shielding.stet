// The plan as the sphere meets it: what holds it off, and the samples that it may touch.
part of plans

pub fn Plan.counted_wires(self) -> List<Wire> { @wires.filter(it => it.counts_under(@radius)) }

pub fn Plan.ignored_wires(self) -> List<Wire> { @wires.filter(it => not it.counts_under(@radius)) }

pub fn Plan.taut_wires(self) -> List<Wire> {
  claim every wire in result { @wires.has(wire) }

  // A wire is listed if it counts and sags less than 1% of its span, and only then.
  claim every wire in @wires {
    every from in @pieces {
      every to in @pieces {
        if from.id == wire.from and to.id == wire.to {
          result.has(wire)
            == (wire.height <= @radius
              and square(100 * wire.sag.units)
                < square(to.x.units - from.x.units) + square(to.y.units - from.y.units))
        }
      }
    }
  }

  @counted_wires().filter(wire => {
    (from, to) = @ends(wire)
    wire.is_taut(from, to)
  })
}

fn Plan.strand(self, wire: Wire) -> Strand {
  require @wires.has(wire)
  claim never panics
  claim every from in @pieces {
    every to in @pieces {
      if from.id == wire.from and to.id == wire.to { result == wire.strand(from, to) }
    }
  }

  (from, to) = @ends(wire)
  wire.strand(from, to)
}

// Only masts and wires hold the sphere off. Equipment is never counted on to shelter other
// equipment.
pub fn Plan.shield(self) -> Shield {
  claim result.radius == 100 * @radius.units
  claim every tip in result.tips {
    any piece in @pieces { piece.kind == :mast and piece.tip() == tip }
  }

  claim every piece in @pieces { piece.kind != :mast or result.tips.has(piece.tip()) }

  // A wire counts if it's fixed no higher than the radius, and only then.
  claim every strand in result.strands {
    any wire in @wires { wire.height <= @radius and @strand(wire) == strand }
  }

  claim every wire in @wires { wire.height > @radius or result.strands.has(@strand(wire)) }

  Shield {
    radius: millimetres(@radius),
    tips: @masts().map(mast => mast.tip()),
    strands: @counted_wires().map(wire => @strand(wire)),
  }
}

pub fn Plan.grid(self, item: Piece) -> Grid {
  claim result.top.area == item.footprint() and result.top.height == 100 * item.height.units
  claim result.spacing == 100 * @spacing.units

  Grid { top: item.top_at(item.height), spacing: millimetres(@spacing) }
}

// The sphere touches none of the item's samples.
pub spec fn protects(plan: Plan, item: Piece) -> Bool {
  opaque
  all_protected(plan.shield(), plan.grid(item), plan.grid(item).whole())
}

// Every point that was protected in the earlier plan still is in the later one.
spec fn exposes_nothing(earlier: Plan, later: Plan) -> Bool {
  every point: Point {
    if not is_exposed(earlier.shield(), point) { not is_exposed(later.shield(), point) }
  }
}
