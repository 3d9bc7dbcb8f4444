// The project that's open, and what follows from it. Each change is saved, and can be undone.
import storage
import extra/undo
import widgets/toasts
import ../geometry/cables
import ../geometry/canopy { Canopy }
import ../geometry/sections
import ../rules/example
import ../rules/findings { Finding, assess }
import ../rules/outcomes
import ../rules/pieces { Piece }
import ../rules/plans
import ../rules/projects { Project }
import ../rules/wires { Wire }

// No step is ever forgotten, since the oldest may be the only copy of a plan that was replaced.
fn new_history() -> undo.History<Project> { undo.History<Project>.new(max_steps: Size.max_items()) }

var history = new_history()

// This area outlasts a browser that's killed.
live store =
  storage.slot("project", example.project(), area: :unsent, on.outside_change: follow_other_tab())

// Earlier versions kept the project here. It's read until this version has saved one.
live old_store = storage.slot("project", example.project(), on.outside_change: follow_other_tab())

live saved = if @store.is_unreadable { @store.value } else { @store.found else @old_store.value }
live is_unreadable = @store.is_unreadable or (@store.found is none and @old_store.is_unreadable)

// The project as it would be if the drag that's under way ended now.
pub var draft: Project? = none

pub live project = @draft else @saved
pub live plan = @project.plan
pub live masts = @plan.masts()
pub live ignored_wires = @plan.ignored_wires()
pub live taut_wires = @plan.taut_wires()
live radius = @plan.radius
pub live found = assess(@plan)
pub live exposed = outcomes.exposed_items(@found)
pub live has_doubts = outcomes.has_doubts(@found)
pub live can_sample_finer = @plan.spacing > plans.spacings.least
live counted_wires = cables.counted(@plan)
pub live canopy = Canopy(@masts, @radius, wires: @counted_wires)
live line = @project.line
pub live cut = sections.cut_along(@line)
pub live crossed = sections.crossings(@cut, @found)
pub live can_undo = @history.can_undo()
pub live can_redo = @history.can_redo()

task report_unreadable_plan {
  run while @is_unreadable

  toasts.show(
    "The saved plan couldn't be read, so this is the example.",
    kind: :error,
    duration: 0s,
  )
}

pub fn finding_for(piece: Piece) -> Finding? { @found.first_where(it => it.item.id == piece.id) }

// Whether the wire counts for nothing, which each drawing and panel has to show.
pub fn is_ignored(wire: Wire) -> Bool { not wire.counts_under(@radius) }

// Undo would erase the other tab's work, so this tab's history ends here.
fn follow_other_tab() {
  @history.clear()
  drop_draft()
}

pub fn try_out(next: Project) { @draft = next }

pub fn drop_draft() { @draft = none }

pub fn save(next: Project) {
  drop_draft()
  if next == @saved { return }
  @history.record(@saved)
  @store.set(next)
}

pub fn step_back() {
  drop_draft()
  var current = copy @saved
  if @history.undo(edit current) { @store.set(current) }
}

pub fn step_forward() {
  drop_draft()
  var current = copy @saved
  if @history.redo(edit current) { @store.set(current) }
}
