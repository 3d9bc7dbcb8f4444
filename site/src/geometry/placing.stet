// Turns places under the pointer into pieces, and into places that the plan allows.
import ../rules/metres { Metres, snap }
import ../rules/pieces { Extent, Piece, Position }
import ../rules/plans { Plan, Side, Site }
import ../rules/projects { Spot }
import ../rules/wires { Wire }
import ./segments { segment_of }
import ./shapes { outline }
import ./vector { Vector, centre_of }

pub const grid_step: Metres = 0.5

// A new piece is kept this many millimetres from the others, so that it's easy to pick up.
const elbow_room = 2_000

// The piece at a place. Masts come first and roads last, and a small item wins over a large one.
// A press may miss by `leeway`, or by three times that from a mast's centre.
pub fn piece_at(plan: Plan, at: Vector, leeway: F64) -> Piece? {
  near = plan.masts().filter(mast => (centre_of(mast) - at).length() <= max(3.0 * leeway, 1.0))
  if near.min_by(mast => (centre_of(mast) - at).length()) is some(mast) { return mast }
  under = plan.pieces.filter(piece => outline(piece).distance_to(at) <= leeway)
  under.min_by(piece => (piece.kind == :road, piece.width.units * piece.depth.units))
}

// The wire at a place. It may cross anything, so it leaves masts and equipment to be picked up.
pub fn wire_at(plan: Plan, at: Vector, leeway: F64) -> Wire? {
  if piece_at(plan, at, leeway) is some(piece) and piece.kind != :road { return none }
  near = plan.wires.filter(wire => segment_of(plan, wire).distance_to(at) <= leeway)
  near.min_by(wire => segment_of(plan, wire).distance_to(at))
}

// The piece with its centre on the grid, as near to `at` as the fence allows.
pub fn moved(piece: Piece, at: Vector, site: Site) -> Piece {
  Piece {
    ..piece,
    x: inside(at.x, piece.width, site.width),
    y: inside(at.y, piece.depth, site.depth),
  }
}

fn inside(wanted: F64, extent: Extent, side: Side) -> Position {
  half = Metres.units(extent.units.ceil_div(2))
  max(half, min(snap(wanted, grid_step, side), side - half))
}

// Follows a drag. If the wanted place is taken, the piece slides along whatever is in its way.
pub fn slid(plan: Plan, piece: Piece, wanted: Piece) -> Piece {
  choices = [wanted, Piece { ..piece, x: wanted.x }, Piece { ..piece, y: wanted.y }]
  free = choices.filter(choice => plan.objection(choice) is none)
  free.min_by(choice => (centre_of(choice) - centre_of(wanted)).length()) else piece
}

// A centre is on a whole tenth of a metre, so a piece can't span an odd number of tenths exactly.
fn longest_within(side: Side) -> Extent { Metres.units(side.units / 2 * 2) }

// The nearest place to `at` for a new piece. That's on open ground, if there's any left.
pub fn settled(plan: Plan, piece: Piece, at: Vector) -> Piece? {
  sized = Piece {
    ..piece,
    width: min(piece.width, longest_within(plan.site.width)),
    depth: min(piece.depth, longest_within(plan.site.depth)),
  }

  var choices = List<Piece>()
  for x in 0..=plan.site.width.units / 10 by 2 {
    for y in 0..=plan.site.depth.units / 10 by 2 {
      choices.push(moved(sized, Vector { x: F64(x), y: F64(y) }, plan.site))
    }
  }

  // Distances are rounded, so that a tie goes the same way whatever the window's size.
  choices.sort_by(choice => (centre_of(choice) - at).length().round_to(3))
  taken = plan.pieces.map(other => other.footprint().widened(elbow_room))
  choices.first_where(choice => not taken.any(area => area.overlaps(choice.footprint())))
    else choices.first_where(choice => plan.objection(choice) is none)
}

pub fn spot_near(at: Vector, site: Site) -> Spot {
  Spot { x: snap(at.x, grid_step, site.width), y: snap(at.y, grid_step, site.depth) }
}
