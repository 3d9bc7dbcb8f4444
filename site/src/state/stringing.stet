// Stringing a wire, which takes two picks of a mast. Nothing is selected meanwhile.
import ../rules/pieces { Id, Piece }
import ./dragging
import ./editing
import ./work

pub var is_active = false
var first_id: Id? = none

// Undo or another tab may take the first mast away, and then it has to be picked again.
pub live first = work.masts.first_where(mast => mast.id == @first_id)

pub live prompt = if @first is some(mast) {
  "Pick the mast to join to {mast.name}."
} else {
  "Pick the wire's first mast."
}

task give_way {
  run while editing.selected_id is not none or dragging.is_ruling

  stop()
}

// The list of masts only takes the focus from a keyboard, since a phone would scroll off the plan.
pub fn start(by_keyboard: Bool) {
  if work.masts.size < 2 {
    return editing.refuse("A wire needs two masts, so add them first.")
  }

  dragging.cancel()
  dragging.set_ruling(false)
  editing.select(none)
  @is_active = true
  @first_id = none
  if by_keyboard { Window.focus("pick-{work.masts[0].id}") }
}

pub fn stop() {
  @is_active = false
  @first_id = none
}

pub fn pick(mast: Piece) {
  from = copy @first else {
    @first_id = mast.id
    return
  }

  stop()
  editing.add_wire(from, mast)
  Window.focus("plan")
}
