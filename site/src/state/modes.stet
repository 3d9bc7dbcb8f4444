// What a press on the plan is for, and what ends which. A drag lasts as long as work's draft does.
import ../rules/pieces { Id }
import ./editing
import ./work

// While `ruling`, the next drag draws a new line for the section. While `stringing`, two picks of a
// mast make a wire. There's one mode at a time, so starting either ends the other.
type Mode = selecting | ruling | stringing(first_mast: Id?)

var mode = Mode.selecting

pub live is_ruling = @mode == :ruling
pub live is_stringing = @mode is :stringing(_)
pub live is_pointing = @mode != :selecting
pub live first_mast: Id? = if @mode is :stringing(id) { id } else { none }

// The selection stays, and so does a drag.
pub fn start_ruling() { @mode = :ruling }

pub fn stop_ruling() {
  if @is_ruling { @mode = :selecting }
}

// This ends everything else, and deselects.
pub fn start_stringing() {
  call_off()
  editing.select(none)
  @mode = :stringing(none)
}

pub fn string_from(mast: Id) { @mode = :stringing(mast) }

pub fn stop_stringing() {
  if @is_stringing { @mode = :selecting }
}

// Selecting anything ends stringing.
task give_way {
  run while editing.selected_id is not none

  stop_stringing()
}

// Ends a drag and either mode, and keeps the selection. Choosing Plan or 3D does this.
pub fn call_off() {
  work.drop_draft()
  @mode = :selecting
}

// Escape does the same, and deselects too unless it ended a drag or the drawing of a line.
pub fn back_out() {
  if work.draft is none and not @is_ruling { editing.select(none) }
  call_off()
}

// Opening another plan ends what refers to the last one's pieces. A line can still be drawn.
pub fn forget_pieces() {
  editing.select(none)
  stop_stringing()
}
