import ../rules/metres { Metres }

pub fn signed(length: Metres) -> Text {
  if length < 0.0 { "−{length.abs()} m" } else { "+{length} m" }
}
