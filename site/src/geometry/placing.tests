import ../rules/pieces { Kind }

// The largest new piece is 30 m long, so these sites are both smaller and larger than that.
type Narrow = Metres where 20.0 <= it <= 32.0

test "an empty site of any size takes a new piece, which can then be dragged anywhere" (
  kind: Kind,
  is_rotated: Bool,
  width: Narrow,
  depth: Narrow,
  x: i8,
  y: i8,
) {
  plan = Plan("Narrow yard", Site { width, depth })
  var wanted = Piece(1, kind.label, kind, 0.0, 0.0)
  if is_rotated {
    wanted = Piece { ..wanted, width: wanted.depth, depth: wanted.width }
  }

  piece = settled(plan, wanted, Vector {}) else panic("an empty site has room")
  expect plan.objection(piece) is none
  expect plan.objection(moved(piece, Vector { x: F64(x), y: F64(y) }, plan.site)) is none
  expect piece.width >= min(wanted.width, width - 0.1)
    and piece.depth >= min(wanted.depth, depth - 0.1)
}
