// What the Raise button does to a plan. raising.stet finds the height for it.
part of plans

// How high it can be raised. A wire that went any higher would count for nothing.
pub fn Plan.ceiling(self, support: Support) -> Height {
  claim result.units == if support is :wire(_) { min(@radius.units, 600) } else { 600 }

  if support is :wire(_) { min(@radius, max_height) } else { max_height }
}

// Takes a mast or a wire up to a height. A wire keeps its sag, and takes up with it whichever of
// its masts would be too short, but no other wire. A mast takes up the wires at its top.
pub fn Plan.raise(edit self, support: Support, height: Height) {
  require @has(support) and height >= support.height()
  claim @radius == old @radius and @spacing == old @spacing and @site == old @site
  claim @pieces == (old @pieces).map(piece => piece_once_raised(piece, support, height))
  claim @wires == (old @wires).map(wire => (old self).wire_once_raised(wire, support, height))
  claim if support is :mast(mast) { keeps_wires(old self, self, mast.id) }

  // Up to its ceiling, that never exposes a point that was protected.
  claim if height <= (old self).ceiling(support) { exposes_nothing(old self, self) }

  @wires = @wires.map(wire => @wire_once_raised(wire, support, height))
  @pieces = @pieces.map(piece => piece_once_raised(piece, support, height))
  prove if height <= (old self).ceiling(support) { only_rises(old self, self) }
  proof rising_exposes_nothing(old self, self)
}

fn piece_once_raised(piece: Piece, support: Support, height: Height) -> Piece {
  spec is_moved = match support {
    :mast(mast) => piece.id == mast.id
    :wire(wire) => piece.id == wire.from or piece.id == wire.to
  }

  claim result == if is_moved and piece.height < height { Piece { ..piece, height } } else { piece }

  if support.stands_on(piece.id) {
    Piece { ..piece, height: max(piece.height, height) }
  } else {
    piece
  }
}

fn Plan.wire_once_raised(self, wire: Wire, support: Support, height: Height) -> Wire {
  require @wires.has(wire)
  claim result == Wire { ..wire, height: result.height }
  claim if support is :wire(raised) {
    result.height == if raised.id == wire.id { height } else { wire.height }
  }

  claim if support is :mast(mast) { result == @carried(wire, mast.id, height) }

  match support {
    :mast(mast) => @carried(wire, mast.id, height)
    :wire(raised) => if raised.id == wire.id { Wire { ..wire, height } } else { wire }
  }
}
