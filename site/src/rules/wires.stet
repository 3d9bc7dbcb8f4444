// A shield wire, which is strung between two masts. The program has it in three forms.
//
// - A `Wire` is what a person edits and a plan saves: its masts' ids, a fixing height and a sag.
// - A `Strand` (strands.stet) is a wire as the verdicts judge it. It's straight and level, at its
//   height less its sag, and is in whole numbers so that the search can be proved.
// - A `Cable` (geometry/cables.stet) is that same straight wire in floating-point metres, for the
//   drawings' own search. No verdict depends on it.
import json { Json }
import ./metres { Metres, millimetres }
import ./pieces { Height, Id, Name, Piece }
import ./space { Point }
import ./sphere { square }
import ./strands { Strand }

pub const prefix = "W"

// `from` and `to` are the ids of its masts, and it's fixed to both at `height`.
pub data Wire { key id: Id, name: Name, from: Id, to: Id, height: Height, sag: Height }

pub Wire is Json

// A new wire is as high as it can be while it still counts.
pub fn Wire.new(id: Id, name: Name, from: Piece, to: Piece, radius: Metres) -> Wire {
  require radius >= 0.0
  claim result.id == id and result.from == from.id and result.to == to.id
  claim result.height == min(min(from.height, to.height), radius)
  claim result.sag == min(usual_sag(from, to), result.height)

  height = min(min(from.height, to.height), radius)
  Wire { id, name, from: from.id, to: to.id, height, sag: min(usual_sag(from, to), height) }
}

// It's 2% of the span, rounded up.
fn usual_sag(from: Piece, to: Piece) -> Metres {
  spec span_squared = square(to.x.units - from.x.units) + square(to.y.units - from.y.units)
  claim square(50 * result.units) >= span_squared
  claim result.units == 0 or square(50 * (result.units - 1)) < span_squared

  (east, south) = (to.x.units - from.x.units, to.y.units - from.y.units)
  squared = east * east + south * south
  span = if squared == 0 { 0 } else { (squared - 1).isqrt() + 1 }
  Metres.units(span.ceil_div(50))
}

pub fn Wire.hangs_from(self, mast: Id) -> Bool {
  claim result == [@from, @to].has(mast)

  @from == mast or @to == mast
}

pub fn Wire.doubles(self, other: Wire) -> Bool {
  claim result
    == (min(@from, @to) == min(other.from, other.to)
      and max(@from, @to) == max(other.from, other.to))

  (@from == other.from and @to == other.to) or (@from == other.to and @to == other.from)
}

// The sphere could get beneath a wire that's fixed higher than its radius.
pub fn Wire.counts_under(self, radius: Metres) -> Bool { @height <= radius }

// A sag that's under 1% of the span is likely to be less than the real one.
pub fn Wire.is_taut(self, from: Piece, to: Piece) -> Bool {
  (east, south, longest) = (to.x.units - from.x.units, to.y.units - from.y.units, 100 * @sag.units)
  longest * longest < east * east + south * south
}

// To be safe, the whole wire is judged to be as low as its middle.
pub fn Wire.level(self) -> Metres { @height - @sag }

pub fn Wire.strand(self, from: Piece, to: Piece) -> Strand {
  require from.x != to.x or from.y != to.y
  claim result.start.z == 100 * (@height.units - @sag.units)
  claim result.start.x == from.tip().x and result.start.x + 100 * result.east == to.tip().x
  claim result.start.y == from.tip().y and result.start.y + 100 * result.south == to.tip().y

  Strand {
    start: Point { ..from.tip(), z: millimetres(@level()) },
    east: to.x.units - from.x.units,
    south: to.y.units - from.y.units,
  }
}
