import ./rules/metres { Metres }
import ./rules/plans { Refusal }

pub fn signed(length: Metres) -> Text {
  if length < 0.0 { "−{length.abs()} m" } else { "+{length} m" }
}

pub fn explain(refusal: Refusal) -> Text {
  match refusal {
    :outside(name) => "{name} would be outside the fence."
    :blocked(name) => "{name} is in the way."
    :id_in_use => "Two pieces have the same id."
    :same_mast => "A wire needs two different masts."
    :missing_mast(name) => "One of {name}'s masts is missing."
    :already_joined(name) => "{name} already joins those masts."
    :above_mast(wire, mast) => "{wire} would be fixed higher than {mast}."
    :sags_to_below_ground(name) => "{name} can't sag by more than its fixing height."
  }
}

pub fn listed(names: [Text], last_word: Str = "and") -> Text {
  if names.size < 2 { return names.join("") }
  "{names[..names.size - 1].join(", ")} {last_word} {names[names.size - 1]}"
}

expect listed(["M1"]) == "M1"
expect listed(["M1", "M2", "the ground"]) == "M1, M2 and the ground"
