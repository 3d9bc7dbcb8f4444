// Stringing a wire, which takes two picks of a mast. Nothing is selected meanwhile.
import ../rules/pieces { Piece }
import ./editing
import ./modes
import ./work

// Undo or another tab may take the first mast away, and then it has to be picked again.
pub live first = work.masts.first_where(mast => mast.id == modes.first_mast)

pub live prompt = if @first is some(mast) {
  "Pick the mast to join to {mast.name}."
} else {
  "Pick the wire's first mast."
}

// The list of masts only takes the focus from a keyboard, since a phone would scroll off the plan.
pub fn start(by_keyboard: Bool) {
  if work.masts.size < 2 {
    return editing.refuse("A wire needs two masts, so add them first.")
  }

  modes.start_stringing()
  if by_keyboard { Window.focus("pick-{work.masts[0].id}") }
}

pub fn pick(mast: Piece) {
  from = copy @first else return modes.string_from(mast.id)
  modes.stop_stringing()
  editing.add_wire(from, mast)
  Window.focus("plan")
}
