// The things that stand on a site: masts, equipment and roads.
import json { Json }
import ./metres { Limits, Metres, millimetres }
import ./space { Area, Point, Span }
import ./strike { Top }

pub const max_pieces = 200
pub const max_height: Metres = 60.0
pub const mast_footing: Metres = 2.0

pub const positions = Limits { least: 0.0, most: 300.0 }
pub const extents = Limits { least: 0.2, most: 300.0 }
pub const heights = Limits { least: 0.0, most: max_height }

pub type Id = Int where 1 <= it <= max_pieces
pub type Name = Text where not it.is_blank() and it.char_count() <= 40
pub type Position = Metres where positions.least <= it <= positions.most
pub type Extent = Metres where extents.least <= it <= extents.most
pub type Height = Metres where heights.least <= it <= heights.most

// The sizes are what a new piece starts with, and are typical of a 132 kV yard.
pub table Kind | label: Str        | prefix: Str | width: Extent | depth: Extent | height: Height {
  mast         | "Lightning mast"  | "M"         | 2.0           | 2.0           | 18.0
  transformer  | "Transformer"     | "T"         | 9.0           | 6.0           | 6.0
  breaker      | "Circuit breaker" | "CB"        | 7.0           | 2.0           | 5.0
  isolator     | "Isolator"        | "DS"        | 7.0           | 2.0           | 5.5
  arrester     | "Surge arrester"  | "SA"        | 7.0           | 1.0           | 4.5
  busbar       | "Busbar"          | "Bus "      | 30.0          | 4.0           | 8.0
  gantry       | "Line gantry"     | "G"         | 10.0          | 1.0           | 11.0
  building     | "Building"        | "Building " | 14.0          | 8.0           | 4.0
  road         | "Road"            | "Road "     | 30.0          | 5.0           | 0.0
}

pub Kind is Json

pub fn Kind.is_equipment(self) -> Bool { self != :mast and self != :road }

// x and y are its centre, from the west and north fences. Its width runs from west to east.
pub data Piece {
  key id: Id,
  name: Name,
  kind: Kind,
  x: Position,
  y: Position,
  width: Extent,
  depth: Extent,
  height: Height,
} where kind != :mast or (width == mast_footing and depth == mast_footing)

pub Piece is Json

pub fn Piece.new(id: Id, name: Name, kind: Kind, x: Position, y: Position) -> Piece {
  Piece { id, name, kind, x, y, width: kind.width, depth: kind.depth, height: kind.height }
}

fn span_around(middle: Position, extent: Extent) -> Span {
  half = millimetres(extent) / 2
  Span { low: millimetres(middle) - half, high: millimetres(middle) + half }
}

pub fn Piece.footprint(self) -> Area {
  // A length's units are tenths of a metre, so each is 100 mm.
  claim result.xs.low == 100 * @x.units - 50 * @width.units
    and result.xs.length() == 100 * @width.units
  claim result.ys.low == 100 * @y.units - 50 * @depth.units
    and result.ys.length() == 100 * @depth.units

  Area { xs: span_around(@x, @width), ys: span_around(@y, @depth) }
}

pub fn Piece.top_at(self, height: Height) -> Top {
  claim result.area == @footprint() and result.height == 100 * height.units

  Top { area: @footprint(), height: millimetres(height) }
}

pub fn Piece.tip(self) -> Point {
  claim result.x == 100 * @x.units
    and result.y == 100 * @y.units
    and result.z == 100 * @height.units

  Point { x: millimetres(@x), y: millimetres(@y), z: millimetres(@height) }
}

// A mast's footing needs clear ground. Other things may cross, as a busbar does over a road.
pub fn clash(one: Piece, other: Piece) -> Bool {
  claim result
    == ((one.kind == :mast or other.kind == :mast)
      and 2 * (one.x.units - other.x.units).abs() < one.width.units + other.width.units
      and 2 * (one.y.units - other.y.units).abs() < one.depth.units + other.depth.units)

  (one.kind == :mast or other.kind == :mast) and one.footprint().overlaps(other.footprint())
}
