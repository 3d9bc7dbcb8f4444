// A site and all that's on it. A plan can't be changed, or read from a file, into one that breaks
// its claims.
import json { Json }
import ./metres { Limits, Metres, millimetres }
import ./pieces { Height, Id, Name, Piece, Position, clash, max_height }
import ./sampling { Grid, all_protected }
import ./space { Point }
import ./sphere { Shield, is_exposed, square }
import ./strands { Strand }
import ./supports { Support }
import ./wires { Wire }

pub const sides = Limits { least: 20.0, most: 300.0 }
pub const radii = Limits { least: 10.0, most: 100.0 }
pub const spacings = Limits { least: 0.1, most: 5.0 }

pub type Side = Metres where sides.least <= it <= sides.most
pub type Radius = Metres where radii.least <= it <= radii.most
pub type Spacing = Metres where spacings.least <= it <= spacings.most

pub data Site { width: Side, depth: Side }
pub Site is Json

pub type Refusal =
  | outside(name: Text)
  | blocked(by_name: Text)
  | id_in_use
  | same_mast
  | missing_mast(wire_name: Text)
  | already_joined(by_name: Text)
  | above_mast(wire_name: Text, mast_name: Text)
  | sags_to_below_ground(name: Text)

pub fn Site.holds(self, piece: Piece) -> Bool {
  // Its centre is at least half its size from each fence.
  claim result
    == (piece.width.units <= 2 * min(piece.x.units, @width.units - piece.x.units)
      and piece.depth.units <= 2 * min(piece.y.units, @depth.units - piece.y.units))

  area = piece.footprint()
  area.xs.low >= 0
    and area.xs.high <= millimetres(@width)
    and area.ys.low >= 0
    and area.ys.high <= millimetres(@depth)
}

pub type Plan {
  pub name: Name,
  pub radius: Radius,
  pub spacing: Spacing,
  pub readonly site: Site,
  pub readonly pieces: List<Piece>,
  pub readonly wires: List<Wire> = [],
}
  claim every piece in @pieces { @site.holds(piece) }
  // allow(slow-guard): There are only 200 ids, so a longer list fails by its 201st piece.
  claim every later in 0..@pieces.size {
    every earlier in 0..later { @pieces[earlier].id != @pieces[later].id }
  }
  // No mast stands on a road, on a foundation or on another mast's footing.
  // allow(slow-guard): The claim above keeps the list short.
  claim every one in @pieces {
    every other in @pieces { one.id == other.id or not clash(one, other) }
  }
  // Wires take their ids from the same 200.
  // allow(slow-guard): So a longer list fails by its 201st wire.
  claim every later in 0..@wires.size {
    every earlier in 0..later { @wires[earlier].id != @wires[later].id }
  }
  // allow(slow-guard): Both lists are short.
  claim every wire in @wires {
    every piece in @pieces { piece.id != wire.id }
  }
  // Every wire joins two different masts of the plan, and is fixed no higher than either.
  // allow(slow-guard): Both lists are short.
  claim every wire in @wires {
    wire.from != wire.to and has_mast(@pieces, wire.from) and has_mast(@pieces, wire.to)
  }
  // allow(slow-guard): Both lists are short.
  claim every wire in @wires {
    every mast in @pieces { not wire.hangs_from(mast.id) or wire.height <= mast.height }
  }
  claim every wire in @wires { wire.sag <= wire.height }
  // allow(slow-guard): The list is short.
  claim every one in @wires {
    every other in @wires { one.id == other.id or not one.doubles(other) }
  }

// A plan with no wires is written as it was before there were any.
pub Plan is Json { omits_defaults = true }

fn has_mast(among: [Piece], id: Id) -> Bool {
  claim result == any piece in among { piece.id == id and piece.kind == :mast }

  among.any(it => it.id == id and it.kind == :mast)
}

pub fn Plan.new(name: Name, site: Site) -> Plan {
  Plan { name, radius: 30.0, spacing: 0.5, site, pieces: [] }
}

pub fn Plan.get(self, id: Id) -> Piece? {
  claim (result is none) == every piece in @pieces { piece.id != id }
  claim if result is some(piece) { piece.id == id and @pieces.has(piece) }

  @pieces.first_where(piece => piece.id == id)
}

pub fn Plan.wire(self, id: Id) -> Wire? {
  claim (result is none) == every wire in @wires { wire.id != id }
  claim if result is some(wire) { wire.id == id and @wires.has(wire) }

  @wires.first_where(wire => wire.id == id)
}

pub fn Plan.ends(self, wire: Wire) -> (Piece, Piece) {
  require @wires.has(wire)
  claim never panics
  claim result.0.id == wire.from and result.0.kind == :mast and @pieces.has(result.0)
  claim result.1.id == wire.to and result.1.kind == :mast and @pieces.has(result.1)

  (@get(wire.from) else panic("it has no mast"), @get(wire.to) else panic("it has no mast"))
}

pub fn Plan.masts(self) -> List<Piece> { @pieces.filter(piece => piece.kind == :mast) }

pub fn Plan.roads(self) -> List<Piece> { @pieces.filter(piece => piece.kind == :road) }

pub fn Plan.equipment(self) -> List<Piece> { @pieces.filter(piece => piece.kind.is_equipment()) }

pub fn Plan.unused_id(self) -> Id? {
  // A new piece never takes the place of another, and is only refused if every id is in use.
  claim if result is some(id) { @get(id) is none and @wire(id) is none }
  claim if result is none {
    every id: Id { @get(id) is not none or @wire(id) is not none }
  }

  for id in 1..=pieces.max_pieces {
    if @get(id) is none and @wire(id) is none { return id }
  }

  none
}

pub fn Plan.unused_name(self, prefix: Str) -> Name {
  names = @pieces.map(piece => piece.name) + @wires.map(wire => wire.name)
  var number = 1
  while names.any(name => name == "{prefix}{number}") { number += 1 }
  "{prefix}{number}"
}

pub fn Plan.counted_wires(self) -> List<Wire> { @wires.filter(it => it.counts_under(@radius)) }

pub fn Plan.ignored_wires(self) -> List<Wire> { @wires.filter(it => not it.counts_under(@radius)) }

pub fn Plan.taut_wires(self) -> List<Wire> {
  claim every wire in result { @wires.has(wire) }

  // A wire is listed if it counts and sags less than 1% of its span, and only then.
  claim every wire in @wires {
    every from in @pieces {
      every to in @pieces {
        if from.id == wire.from and to.id == wire.to {
          result.has(wire)
            == (wire.height <= @radius
              and square(100 * wire.sag.units)
                < square(to.x.units - from.x.units) + square(to.y.units - from.y.units))
        }
      }
    }
  }

  @counted_wires().filter(wire => {
    (from, to) = @ends(wire)
    wire.is_taut(from, to)
  })
}

fn Plan.strand(self, wire: Wire) -> Strand {
  require @wires.has(wire)
  claim never panics
  claim every from in @pieces {
    every to in @pieces {
      if from.id == wire.from and to.id == wire.to { result == wire.strand(from, to) }
    }
  }

  (from, to) = @ends(wire)
  wire.strand(from, to)
}

// Only masts and wires hold the sphere off. Equipment is never counted on to shelter other
// equipment.
pub fn Plan.shield(self) -> Shield {
  claim result.radius == 100 * @radius.units
  claim every tip in result.tips {
    any piece in @pieces { piece.kind == :mast and piece.tip() == tip }
  }

  claim every piece in @pieces { piece.kind != :mast or result.tips.has(piece.tip()) }

  // A wire counts if it's fixed no higher than the radius, and only then.
  claim every strand in result.strands {
    any wire in @wires { wire.height <= @radius and @strand(wire) == strand }
  }

  claim every wire in @wires { wire.height > @radius or result.strands.has(@strand(wire)) }

  Shield {
    radius: millimetres(@radius),
    tips: @masts().map(mast => mast.tip()),
    strands: @counted_wires().map(wire => @strand(wire)),
  }
}

pub fn Plan.grid(self, item: Piece) -> Grid {
  claim result.top.area == item.footprint() and result.top.height == 100 * item.height.units
  claim result.spacing == 100 * @spacing.units

  Grid { top: item.top_at(item.height), spacing: millimetres(@spacing) }
}

// The sphere touches none of the item's samples.
pub spec fn protects(plan: Plan, item: Piece) -> Bool {
  opaque
  all_protected(plan.shield(), plan.grid(item), plan.grid(item).whole())
}

spec fn is_at_top(plan: Plan, wire: Wire, mast: Id) -> Bool {
  wire.hangs_from(mast)
    and any piece in plan.pieces { piece.id == mast and piece.height == wire.height }
}

// The wire as it would hang if a mast were given a new height. Only one at that mast's top moves.
fn Plan.carried(self, wire: Wire, mast: Id, height: Height) -> Wire {
  require @wires.has(wire)
  claim never panics
  claim result == Wire { ..wire, height: result.height }
  claim if not is_at_top(self, wire, mast) { result == wire }

  // It comes all the way down, and goes up as far as it can.
  claim if is_at_top(self, wire, mast) and height <= wire.height { result.height == height }
  claim if is_at_top(self, wire, mast) and height > wire.height {
    wire.height <= result.height <= height
      and (result.height == height or result.height == @radius or any other in @pieces {
        other.id != mast and wire.hangs_from(other.id) and other.height == result.height
      })
  }

  claim every other in @pieces {
    if other.id != mast and wire.hangs_from(other.id) { result.height <= other.height }
  }

  claim if wire.height <= @radius { result.height <= @radius }

  if not wire.hangs_from(mast) { return wire }
  (from, to) = @ends(wire)
  (own, other) = if from.id == mast { (from, to) } else { (to, from) }
  if wire.height != own.height { return wire }

  // Past the radius it would stop counting, and a taller mast must never expose anything.
  limit = if wire.counts_under(@radius) { min(other.height, @radius) } else { other.height }
  Wire { ..wire, height: min(height, limit) }
}

// Why the piece can't go where it says, or none if it can.
pub fn Plan.objection(self, piece: Piece) -> Refusal? {
  claim (result is none)
    == (@site.holds(piece)
      and every other in @pieces { other.id == piece.id or not clash(other, piece) }
      and every wire in @wires {
        wire.id != piece.id
          and if wire.hangs_from(piece.id) {
            piece.kind == :mast
              and piece.height
                >= if is_at_top(self, wire, piece.id) { wire.sag } else { wire.height }
          }
      })

  if not @site.holds(piece) { return :outside(piece.name) }
  if @wire(piece.id) is not none { return :id_in_use }
  hung =
    @wires.filter(it => it.hangs_from(piece.id)).map(it => @carried(it, piece.id, piece.height))
  if hung.max_by(it => it.height) is some(highest) {
    if piece.kind != :mast { return :missing_mast(highest.name) }
    if piece.height < highest.height { return :above_mast(highest.name, piece.name) }
  }

  if hung.first_where(it => it.sag > it.height) is some(too_low) {
    return :sags_to_below_ground(too_low.name)
  }

  obstacle = try @pieces.first_where(other => other.id != piece.id and clash(other, piece))
  :blocked(obstacle.name)
}

spec fn is_raised(mast: Piece, piece: Piece) -> Bool {
  mast.kind == :mast
    and piece.height >= mast.height
    and piece == Piece { ..mast, height: piece.height }
}

// The wires are as they were, but for the heights of those that were at the mast's top.
spec fn keeps_wires(earlier: Plan, later: Plan, mast: Id) -> Bool {
  later.wires.size == earlier.wires.size and every i in 0..earlier.wires.size {
    later.wires[i] == Wire { ..earlier.wires[i], height: later.wires[i].height }
      and (later.wires[i] == earlier.wires[i] or is_at_top(earlier, earlier.wires[i], mast))
  }
}

// Adds the piece, or replaces the one that has its id. The wires at a mast's top follow it.
pub fn Plan.put(edit self, piece: Piece) {
  claim succeeds == ((old self).objection(piece) is none)
  claim if fails { identical(self, old self) } else { @pieces.has(piece) }
  claim every other in old @pieces { other.id == piece.id or @pieces.has(other) }
  claim every other in @pieces { other == piece or (old @pieces).has(other) }
  claim @radius == old @radius and @spacing == old @spacing and @site == old @site
  claim if succeeds {
    @wires == (old @wires).map(wire => (old self).carried(wire, piece.id, piece.height))
  }

  // No wire's sag changes, and nor does a wire that wasn't at the top of a mast with a new height.
  claim keeps_wires(old self, self, piece.id)
  claim if every other in old @pieces { other.id != piece.id or other.height == piece.height } {
    @wires == old @wires
  }

  // Adding a mast, or anything else, never exposes a point that was protected.
  claim if (old self).get(piece.id) is none {
    every point: Point {
      if not is_exposed((old self).shield(), point) { not is_exposed(@shield(), point) }
    }
  }

  // A mast can always be raised, and that never exposes a point either.
  claim if any mast in old @pieces { is_raised(mast, piece) } {
    succeeds and every point: Point {
      if not is_exposed((old self).shield(), point) { not is_exposed(@shield(), point) }
    }
  }

  if @objection(piece) is some(refusal) { fail refusal }
  @wires = @wires.map(wire => @carried(wire, piece.id, piece.height))
  if @pieces.find_where(other => other.id == piece.id) is some(position) {
    @pieces[position] = piece
  } else {
    @pieces.push(piece)
  }

  // Either way, each mast is still where it was, and at least as tall.
  prove if (old self).get(piece.id) is none or any mast in old @pieces { is_raised(mast, piece) } {
    only_rises(old self, self)
  }

  proof rising_exposes_nothing(old self, self)
}

// Why the wire can't hang as it says, or none if it can.
pub fn Plan.objection_to_wire(self, wire: Wire) -> Refusal? {
  claim (result is none)
    == (wire.from != wire.to
      and has_mast(@pieces, wire.from)
      and has_mast(@pieces, wire.to)
      and wire.sag <= wire.height
      and every piece in @pieces {
        piece.id != wire.id and if wire.hangs_from(piece.id) { wire.height <= piece.height }
      }
      and every other in @wires { other.id == wire.id or not other.doubles(wire) })

  if @get(wire.id) is not none { return :id_in_use }
  if wire.from == wire.to { return :same_mast }
  if not has_mast(@pieces, wire.from) or not has_mast(@pieces, wire.to) {
    return :missing_mast(wire.name)
  }

  if @wires.first_where(other => other.id != wire.id and other.doubles(wire)) is some(twin) {
    return :already_joined(twin.name)
  }

  if @pieces.first_where(it => wire.hangs_from(it.id) and it.height < wire.height) is some(short) {
    return :above_mast(wire.name, short.name)
  }

  if wire.sag > wire.height { :sags_to_below_ground(wire.name) } else { none }
}

// Adds the wire, or replaces the one that has its id.
pub fn Plan.put_wire(edit self, wire: Wire) {
  claim succeeds == ((old self).objection_to_wire(wire) is none)
  claim if fails { identical(self, old self) } else { @wires.has(wire) }
  claim every other in old @wires { other.id == wire.id or @wires.has(other) }
  claim every other in @wires { other == wire or (old @wires).has(other) }
  claim @pieces == old @pieces and @site == old @site
  claim @radius == old @radius and @spacing == old @spacing

  // Adding a wire never exposes a point that was protected.
  claim if (old self).wire(wire.id) is none {
    every point: Point {
      if not is_exposed((old self).shield(), point) { not is_exposed(@shield(), point) }
    }
  }

  if @objection_to_wire(wire) is some(refusal) { fail refusal }
  if @wires.find_where(other => other.id == wire.id) is some(position) {
    @wires[position] = wire
  } else {
    @wires.push(wire)
  }

  proof rising_exposes_nothing(old self, self)
}

// The masts come first.
pub fn Plan.supports(self) -> List<Support> {
  claim every support: Support { result.has(support) == @has(support) }

  @masts().map(mast => Support.mast(mast)) + @wires.map(wire => Support.wire(wire))
}

pub fn Plan.has(self, support: Support) -> Bool {
  match support {
    :mast(mast) => mast.kind == :mast and @pieces.has(mast)
    :wire(wire) => @wires.has(wire)
  }
}

// How high it can be raised. A wire that went any higher would count for nothing.
pub fn Plan.ceiling(self, support: Support) -> Height {
  claim result.units == if support is :wire(_) { min(@radius.units, 600) } else { 600 }

  if support is :wire(_) { min(@radius, max_height) } else { max_height }
}

// Takes a mast or a wire up to a height. A wire keeps its sag, and takes up with it whichever of
// its masts would be too short, but no other wire. A mast takes up the wires at its top.
pub fn Plan.raise(edit self, support: Support, height: Height) {
  require @has(support) and height >= support.height()
  claim @radius == old @radius and @spacing == old @spacing and @site == old @site
  claim @pieces == (old @pieces).map(piece => piece_once_raised(piece, support, height))
  claim @wires == (old @wires).map(wire => (old self).wire_once_raised(wire, support, height))
  claim if support is :mast(mast) { keeps_wires(old self, self, mast.id) }

  // Up to its ceiling, that never exposes a point that was protected.
  claim if height <= (old self).ceiling(support) {
    every point: Point {
      if not is_exposed((old self).shield(), point) { not is_exposed(@shield(), point) }
    }
  }

  @wires = @wires.map(wire => @wire_once_raised(wire, support, height))
  @pieces = @pieces.map(piece => piece_once_raised(piece, support, height))
  prove if height <= (old self).ceiling(support) { only_rises(old self, self) }
  proof rising_exposes_nothing(old self, self)
}

fn piece_once_raised(piece: Piece, support: Support, height: Height) -> Piece {
  spec is_moved = match support {
    :mast(mast) => piece.id == mast.id
    :wire(wire) => piece.id == wire.from or piece.id == wire.to
  }

  claim result == if is_moved and piece.height < height { Piece { ..piece, height } } else { piece }

  if support.stands_on(piece.id) {
    Piece { ..piece, height: max(piece.height, height) }
  } else {
    piece
  }
}

fn Plan.wire_once_raised(self, wire: Wire, support: Support, height: Height) -> Wire {
  require @wires.has(wire)
  claim result == Wire { ..wire, height: result.height }
  claim if support is :wire(raised) {
    result.height == if raised.id == wire.id { height } else { wire.height }
  }

  claim if support is :mast(mast) { result == @carried(wire, mast.id, height) }

  match support {
    :mast(mast) => @carried(wire, mast.id, height)
    :wire(raised) => if raised.id == wire.id { Wire { ..wire, height } } else { wire }
  }
}

// Each mast is where it was and at least as tall, and each wire that counted still does, no lower.
pub spec fn only_rises(earlier: Plan, later: Plan) -> Bool {
  later.radius == earlier.radius
    and every mast in earlier.pieces {
      mast.kind != :mast or any piece in later.pieces { is_raised(mast, piece) }
    }
    and every wire in earlier.wires {
      wire.height > earlier.radius
        or any other in later.wires { is_lifted(wire, other) and other.height <= later.radius }
    }
}

spec fn is_lifted(wire: Wire, other: Wire) -> Bool {
  other.height >= wire.height and other == Wire { ..wire, height: other.height }
}

pub proof fn rising_exposes_nothing(earlier: Plan, later: Plan) {
  claim every point: Point {
    if only_rises(earlier, later) and is_exposed(later.shield(), point) {
      is_exposed(earlier.shield(), point)
    }
  } by {
    rising_includes(earlier, later)
    sphere.protection_only_grows(earlier.shield(), later.shield(), point)
  }
}

proof fn rising_includes(earlier: Plan, later: Plan) {
  require only_rises(earlier, later)
  claim sphere.includes(later.shield(), earlier.shield())

  prove every wire in earlier.wires {
    every other in later.wires {
      if is_lifted(wire, other) { sphere.runs_over(later.strand(other), earlier.strand(wire)) }
    }
  }
}

// Takes away a piece or a wire. A mast's wires go with it.
pub fn Plan.remove(edit self, id: Id) {
  claim @pieces == (old @pieces).filter(piece => piece.id != id)
  claim @wires == (old @wires).filter(wire => wire.id != id and wire.from != id and wire.to != id)

  @wires.retain(wire => wire.id != id and not wire.hangs_from(id))
  @pieces.retain(piece => piece.id != id)
}

pub fn Plan.resize(edit self, site: Site) {
  claim succeeds == every piece in old @pieces { site.holds(piece) }
  claim if fails { identical(self, old self) } else { @site == site and @pieces == old @pieces }

  if @pieces.first_where(piece => not site.holds(piece)) is some(stranded) {
    fail Refusal.outside(stranded.name)
  }

  @site = site
}
