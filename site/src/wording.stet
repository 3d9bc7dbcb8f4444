import ./rules/metres { Metres }
import ./rules/plans { Refusal }

pub fn signed(length: Metres) -> Text {
  if length < 0.0 { "−{length.abs()} m" } else { "+{length} m" }
}

pub fn explain(refusal: Refusal) -> Text {
  match refusal {
    :outside(name) => "{name} would be outside the fence."
    :blocked(name) => "{name} is in the way."
  }
}
