import ./rules/metres { Metres }
import ./rules/plans { Refusal }

const max_named = 5

pub fn signed(length: Metres) -> Text {
  if length < 0.0 { "−{length.abs()} m" } else { "+{length} m" }
}

pub fn explain(refusal: Refusal) -> Text {
  match refusal {
    :outside(name) => "{name} would be outside the fence."
    :blocked(name) => "{name} is in the way."
    :id_in_use => "Two pieces have the same id."
    :same_mast => "A wire needs two different masts."
    :missing_mast(name) => "One of {name}'s masts is missing."
    :already_joined(name) => "{name} already joins those masts."
    :above_mast(wire, mast) => "{wire} would be fixed higher than {mast}."
    :sags_to_below_ground(name) => "{name} can't sag by more than its fixing height."
  }
}

pub fn listed(names: [Text], last_word: Str = "and") -> Text {
  if names.size < 2 { return names.join("") }
  "{names[..names.size - 1].join(", ")} {last_word} {names[names.size - 1]}"
}

expect listed(["M1"]) == "M1"
expect listed(["M1", "M2", "the ground"]) == "M1, M2 and the ground"

// Names five at most, and counts the rest.
pub fn some_of(names: [Text], last_word: Str = "and") -> Text {
  if names.size <= max_named { return listed(names, last_word: last_word) }
  rest = (names.size - max_named).with_noun("other", "others")
  listed(names[..max_named] + [rest], last_word: last_word)
}

expect some_of(["A", "B", "C", "D", "E"]) == "A, B, C, D and E"
expect some_of(["A", "B", "C", "D", "E", "F"], last_word: "or") == "A, B, C, D, E or 1 other"

pub fn ignored(wires: [Text], radius: Metres) -> Text {
  (counts, its) = if wires.size == 1 { ("counts", "it's") } else { ("count", "they're") }
  "{some_of(wires)} {counts} for nothing, since {its} fixed higher than the sphere's radius of {radius} m."
}

// Each of them is named, since nothing else on the page would show which they are.
pub fn taut(wires: [Text]) -> Text {
  (sags, its, it) = if wires.size == 1 {
    ("sags", "its span", "it")
  } else {
    ("sag", "their spans", "they")
  }

  "Check the sag. {listed(wires)} {sags} less than 1% of {its}, so {it} may protect less than is shown."
}
