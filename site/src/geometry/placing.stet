// Turns places under the pointer into pieces, and into places that the plan allows.
import ../rules/metres { Metres, snap }
import ../rules/pieces { Extent, Piece, Position }
import ../rules/plans { Plan, Side, Site }
import ./shapes { outline }
import ./vector { Vector, centre_of }

pub const grid_step: Metres = 0.5

// The piece at a place. Masts come first and roads last, and a small item wins over a large one.
// A press may miss by `slack`, or by three times that from a mast's centre.
pub fn piece_at(plan: Plan, at: Vector, slack: F64) -> Piece? {
  near = plan.masts().filter(mast => (centre_of(mast) - at).length() <= max(3.0 * slack, 1.0))
  if near.min_by(mast => (centre_of(mast) - at).length()) is some(mast) { return mast }
  under = plan.pieces.filter(piece => outline(piece).distance_to(at) <= slack)
  under.min_by(piece => (piece.kind == :road, piece.width.units * piece.depth.units))
}

// The piece with its centre on the grid, as near to `at` as the fence allows.
pub fn moved(piece: Piece, at: Vector, site: Site) -> Piece {
  Piece {
    ..piece,
    x: inside(at.x, piece.width, site.width),
    y: inside(at.y, piece.depth, site.depth),
  }
}

fn inside(wanted: F64, extent: Extent, side: Side) -> Position {
  half = Metres.units(extent.units.ceil_div(2))
  max(half, min(snap(wanted, grid_step, side), side - half))
}

// Follows a drag. If the wanted place is taken, the piece slides along whatever is in its way.
pub fn slid(plan: Plan, piece: Piece, wanted: Piece) -> Piece {
  choices = [wanted, Piece { ..piece, x: wanted.x }, Piece { ..piece, y: wanted.y }]
  free = choices.filter(choice => plan.objection(choice) is none)
  free.min_by(choice => (centre_of(choice) - centre_of(wanted)).length()) else piece
}
