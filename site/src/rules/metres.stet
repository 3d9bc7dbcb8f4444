// People enter and read lengths in metres, to a tenth. The proved search works in whole
// millimetres, and its kinds of length have names that end in Mm.

pub type Metres = Decimal(1)

pub data Limits { least: Metres, most: Metres }

pub fn millimetres(length: Metres) -> Int { length.units * 100 }

pub fn to_float(length: Metres) -> F64 { F64(length.units) / 10.0 }

// The nearest multiple of `step` that's from 0 to `limit`.
pub fn snap(length: F64, step: Metres, limit: Metres) -> Metres {
  require step > 0.0 and limit >= 0.0

  steps = (length / to_float(step)).round()
  Metres.units((steps * F64(step.units)).to_int_clamped(0, limit.units))
}

expect snap(7.3, 0.5, 100.0) == 7.5
expect snap(-2.0, 0.5, 100.0) == 0.0
expect snap(140.0, 0.5, 100.0) == 100.0
