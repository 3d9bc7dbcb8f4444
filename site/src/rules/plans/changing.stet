// Adding, changing and removing pieces and wires, and why a change may be refused.
part of plans

pub type Refusal =
  | outside(name: Text)
  | blocked(by_name: Text)
  | id_in_use
  | same_mast
  | missing_mast(wire_name: Text)
  | already_joined(by_name: Text)
  | above_mast(wire_name: Text, mast_name: Text)
  | sags_to_below_ground(name: Text)

// Why the piece can't go where it says, or none if it can.
pub fn Plan.objection(self, piece: Piece) -> Refusal? {
  claim (result is none)
    == (@site.holds(piece)
      and every other in @pieces { other.id == piece.id or not clash(other, piece) }
      and every wire in @wires {
        wire.id != piece.id
          and if wire.hangs_from(piece.id) {
            piece.kind == :mast
              and piece.height
                >= if is_at_top(self, wire, piece.id) { wire.sag } else { wire.height }
          }
      })

  if not @site.holds(piece) { return :outside(piece.name) }
  if @wire(piece.id) is not none { return :id_in_use }
  hung =
    @wires.filter(it => it.hangs_from(piece.id)).map(it => @carried(it, piece.id, piece.height))
  if hung.max_by(it => it.height) is some(highest) {
    if piece.kind != :mast { return :missing_mast(highest.name) }
    if piece.height < highest.height { return :above_mast(highest.name, piece.name) }
  }

  if hung.first_where(it => it.sag > it.height) is some(too_low) {
    return :sags_to_below_ground(too_low.name)
  }

  obstacle = try @pieces.first_where(other => other.id != piece.id and clash(other, piece))
  :blocked(obstacle.name)
}

spec fn is_raised(mast: Piece, piece: Piece) -> Bool {
  mast.kind == :mast
    and piece.height >= mast.height
    and piece == Piece { ..mast, height: piece.height }
}

// Adds the piece, or replaces the one that has its id. The wires at a mast's top follow it.
pub fn Plan.put(edit self, piece: Piece) {
  claim succeeds == ((old self).objection(piece) is none)
  claim if fails { identical(self, old self) } else { @pieces.has(piece) }
  claim every other in old @pieces { other.id == piece.id or @pieces.has(other) }
  claim every other in @pieces { other == piece or (old @pieces).has(other) }
  claim @radius == old @radius and @spacing == old @spacing and @site == old @site
  claim if succeeds {
    @wires == (old @wires).map(wire => (old self).carried(wire, piece.id, piece.height))
  }

  // No wire's sag changes, and nor does a wire that wasn't at the top of a mast with a new height.
  claim keeps_wires(old self, self, piece.id)
  claim if every other in old @pieces { other.id != piece.id or other.height == piece.height } {
    @wires == old @wires
  }

  // Adding a mast, or anything else, never exposes a point that was protected.
  claim if (old self).get(piece.id) is none { exposes_nothing(old self, self) }

  // A mast can always be raised, and that never exposes a point either.
  claim if any mast in old @pieces { is_raised(mast, piece) } {
    succeeds and exposes_nothing(old self, self)
  }

  if @objection(piece) is some(refusal) { fail refusal }
  @wires = @wires.map(wire => @carried(wire, piece.id, piece.height))
  if @pieces.find_where(other => other.id == piece.id) is some(position) {
    @pieces[position] = piece
  } else {
    @pieces.push(piece)
  }

  // Either way, each mast is still where it was, and at least as tall.
  prove if (old self).get(piece.id) is none or any mast in old @pieces { is_raised(mast, piece) } {
    only_rises(old self, self)
  }

  proof rising_exposes_nothing(old self, self)
}

// Why the wire can't hang as it says, or none if it can.
pub fn Plan.objection_to_wire(self, wire: Wire) -> Refusal? {
  claim (result is none)
    == (wire.from != wire.to
      and has_mast(@pieces, wire.from)
      and has_mast(@pieces, wire.to)
      and wire.sag <= wire.height
      and every piece in @pieces {
        piece.id != wire.id and if wire.hangs_from(piece.id) { wire.height <= piece.height }
      }
      and every other in @wires { other.id == wire.id or not other.doubles(wire) })

  if @get(wire.id) is not none { return :id_in_use }
  if wire.from == wire.to { return :same_mast }
  if not has_mast(@pieces, wire.from) or not has_mast(@pieces, wire.to) {
    return :missing_mast(wire.name)
  }

  if @wires.first_where(other => other.id != wire.id and other.doubles(wire)) is some(twin) {
    return :already_joined(twin.name)
  }

  if @pieces.first_where(it => wire.hangs_from(it.id) and it.height < wire.height) is some(short) {
    return :above_mast(wire.name, short.name)
  }

  if wire.sag > wire.height { :sags_to_below_ground(wire.name) } else { none }
}

// Adds the wire, or replaces the one that has its id.
pub fn Plan.put_wire(edit self, wire: Wire) {
  claim succeeds == ((old self).objection_to_wire(wire) is none)
  claim if fails { identical(self, old self) } else { @wires.has(wire) }
  claim every other in old @wires { other.id == wire.id or @wires.has(other) }
  claim every other in @wires { other == wire or (old @wires).has(other) }
  claim @pieces == old @pieces and @site == old @site
  claim @radius == old @radius and @spacing == old @spacing

  // Adding a wire never exposes a point that was protected.
  claim if (old self).wire(wire.id) is none { exposes_nothing(old self, self) }

  if @objection_to_wire(wire) is some(refusal) { fail refusal }
  if @wires.find_where(other => other.id == wire.id) is some(position) {
    @wires[position] = wire
  } else {
    @wires.push(wire)
  }

  proof rising_exposes_nothing(old self, self)
}

// Takes away a piece or a wire. A mast's wires go with it.
pub fn Plan.remove(edit self, id: Id) {
  claim @pieces == (old @pieces).filter(piece => piece.id != id)
  claim @wires == (old @wires).filter(wire => wire.id != id and wire.from != id and wire.to != id)

  @wires.retain(wire => wire.id != id and not wire.hangs_from(id))
  @pieces.retain(piece => piece.id != id)
}

pub fn Plan.resize(edit self, site: Site) {
  claim succeeds == every piece in old @pieces { site.holds(piece) }
  claim if fails { identical(self, old self) } else { @site == site and @pieces == old @pieces }

  if @pieces.first_where(piece => not site.holds(piece)) is some(stranded) {
    fail Refusal.outside(stranded.name)
  }

  @site = site
}
