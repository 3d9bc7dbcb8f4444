import ../rules/metres { to_float }
import ../rules/pieces { Piece }

// A place or a direction in a plane. On the site it's in metres, east and south.
pub data Vector { x: F64 = 0.0, y: F64 = 0.0 }
pub Vector is vector

pub fn Vector.length(self) -> F64 { @dot(self).sqrt() }

pub fn Vector.dot(self, other: Vector) -> F64 { @x * other.x + @y * other.y }

pub fn Vector.quarter_turned(self) -> Vector { Vector { x: -@y, y: @x } }

pub fn at_angle(angle: F64) -> Vector { Vector { x: angle.cos(), y: angle.sin() } }

pub fn centre_of(piece: Piece) -> Vector { Vector { x: to_float(piece.x), y: to_float(piece.y) } }
