// A site and all that's on it. A plan can't be changed, or read from a file, into one that breaks
// its claims. This file has those and the ways to look things up, and its parts have the rest.
import json { Json }
import ./metres { Limits, Metres, millimetres }
import ./pieces { Height, Id, Name, Piece, Position, clash, max_height }
import ./sampling { Grid, all_protected }
import ./space { Point }
import ./sphere { Shield, is_exposed, square }
import ./strands { Strand }
import ./supports { Support }
import ./wires { Wire }

part plans/changing, plans/following, plans/raise, plans/shielding, proofs/rising

pub const sides = Limits { least: 20.0, most: 300.0 }
pub const radii = Limits { least: 10.0, most: 100.0 }
pub const spacings = Limits { least: 0.1, most: 5.0 }

pub type Side = Metres where sides.least <= it <= sides.most
pub type Radius = Metres where radii.least <= it <= radii.most
pub type Spacing = Metres where spacings.least <= it <= spacings.most

pub data Site { width: Side, depth: Side }
pub Site is Json

pub fn Site.holds(self, piece: Piece) -> Bool {
  // Its centre is at least half its size from each fence.
  claim result
    == (piece.width.units <= 2 * min(piece.x.units, @width.units - piece.x.units)
      and piece.depth.units <= 2 * min(piece.y.units, @depth.units - piece.y.units))

  area = piece.footprint()
  area.xs.low >= 0
    and area.xs.high <= millimetres(@width)
    and area.ys.low >= 0
    and area.ys.high <= millimetres(@depth)
}

pub type Plan {
  pub name: Name,
  pub radius: Radius,
  pub spacing: Spacing,
  pub readonly site: Site,
  pub readonly pieces: List<Piece>,
  pub readonly wires: List<Wire> = [],
}
  claim every piece in @pieces { @site.holds(piece) }
  // allow(slow-guard): There are only 200 ids, so a longer list fails by its 201st piece.
  claim every later in 0..@pieces.size {
    every earlier in 0..later { @pieces[earlier].id != @pieces[later].id }
  }
  // No mast stands on a road, on a foundation or on another mast's footing.
  // allow(slow-guard): The claim above keeps the list short.
  claim every one in @pieces {
    every other in @pieces { one.id == other.id or not clash(one, other) }
  }
  // Wires take their ids from the same 200.
  // allow(slow-guard): So a longer list fails by its 201st wire.
  claim every later in 0..@wires.size {
    every earlier in 0..later { @wires[earlier].id != @wires[later].id }
  }
  // allow(slow-guard): Both lists are short.
  claim every wire in @wires {
    every piece in @pieces { piece.id != wire.id }
  }
  // Every wire joins two different masts of the plan, and is fixed no higher than either.
  // allow(slow-guard): Both lists are short.
  claim every wire in @wires {
    wire.from != wire.to and has_mast(@pieces, wire.from) and has_mast(@pieces, wire.to)
  }
  // allow(slow-guard): Both lists are short.
  claim every wire in @wires {
    every mast in @pieces { not wire.hangs_from(mast.id) or wire.height <= mast.height }
  }
  claim every wire in @wires { wire.sag <= wire.height }
  // allow(slow-guard): The list is short.
  claim every one in @wires {
    every other in @wires { one.id == other.id or not one.doubles(other) }
  }

// A plan with no wires is written as it was before there were any.
pub Plan is Json { omits_defaults = true }

fn has_mast(among: [Piece], id: Id) -> Bool {
  claim result == any piece in among { piece.id == id and piece.kind == :mast }

  among.any(it => it.id == id and it.kind == :mast)
}

pub fn Plan.new(name: Name, site: Site) -> Plan {
  Plan { name, radius: 30.0, spacing: 0.5, site, pieces: [] }
}

pub fn Plan.get(self, id: Id) -> Piece? {
  claim (result is none) == every piece in @pieces { piece.id != id }
  claim if result is some(piece) { piece.id == id and @pieces.has(piece) }

  @pieces.first_where(piece => piece.id == id)
}

pub fn Plan.wire(self, id: Id) -> Wire? {
  claim (result is none) == every wire in @wires { wire.id != id }
  claim if result is some(wire) { wire.id == id and @wires.has(wire) }

  @wires.first_where(wire => wire.id == id)
}

pub fn Plan.ends(self, wire: Wire) -> (Piece, Piece) {
  require @wires.has(wire)
  claim never panics
  claim result.0.id == wire.from and result.0.kind == :mast and @pieces.has(result.0)
  claim result.1.id == wire.to and result.1.kind == :mast and @pieces.has(result.1)

  (@get(wire.from) else panic("it has no mast"), @get(wire.to) else panic("it has no mast"))
}

pub fn Plan.masts(self) -> List<Piece> { @pieces.filter(piece => piece.kind == :mast) }

pub fn Plan.roads(self) -> List<Piece> { @pieces.filter(piece => piece.kind == :road) }

pub fn Plan.equipment(self) -> List<Piece> { @pieces.filter(piece => piece.kind.is_equipment()) }

pub fn Plan.unused_id(self) -> Id? {
  // A new piece never takes the place of another, and is only refused if every id is in use.
  claim if result is some(id) { @get(id) is none and @wire(id) is none }
  claim if result is none {
    every id: Id { @get(id) is not none or @wire(id) is not none }
  }

  for id in 1..=pieces.max_pieces {
    if @get(id) is none and @wire(id) is none { return id }
  }

  none
}

pub fn Plan.unused_name(self, prefix: Str) -> Name {
  names = @pieces.map(piece => piece.name) + @wires.map(wire => wire.name)
  var number = 1
  while names.any(name => name == "{prefix}{number}") { number += 1 }
  "{prefix}{number}"
}

// The masts come first.
pub fn Plan.supports(self) -> List<Support> {
  claim every support: Support { result.has(support) == @has(support) }

  @masts().map(mast => Support.mast(mast)) + @wires.map(wire => Support.wire(wire))
}

pub fn Plan.has(self, support: Support) -> Bool {
  match support {
    :mast(mast) => mast.kind == :mast and @pieces.has(mast)
    :wire(wire) => @wires.has(wire)
  }
}
