// The selection, and the changes that the page's controls make.
import widgets/toasts
import ../geometry/placing
import ../geometry/vector { Vector, centre_of }
import ../rules/example
import ../rules/pieces { Height, Id, Kind, Name, Piece }
import ../rules/plans { Plan, Radius, Refusal, Site, Spacing }
import ../rules/projects { Line, Project, Spot }
import ../rules/supports { Support }
import ../rules/wires { Wire }
import ../wording
import ./work

const plan_is_full = "A plan holds at most {pieces.max_pieces} pieces."

// The example opens with the mast selected that can cover what it leaves exposed.
pub var selected_id: Id? = if work.project == example.project() {
  work.masts.last()?.id
} else {
  none
}

pub live selected = if @selected_id is some(id) { work.plan.get(id) } else { none }
pub live selected_wire = if @selected_id is some(id) { work.plan.wire(id) } else { none }

pub fn select(id: Id?) { @selected_id = id }

pub fn refuse(reason: Str) { toasts.show(reason, kind: :warning) }

// Makes a change as one step to undo, or else says why it can't and returns false.
fn change_plan(change: fn(edit Plan) fails Refusal) -> Bool {
  var plan = copy work.plan
  change(edit plan) catch refusal {
    refuse(wording.explain(refusal))
    return false
  }

  work.save(Project(plan, work.project.line))
  true
}

// Adds or changes a piece, and selects it.
pub fn put(piece: Piece) {
  if change_plan((edit plan) => plan.put(piece)) { select(piece.id) }
}

pub fn put_wire(wire: Wire) {
  if change_plan((edit plan) => plan.put_wire(wire)) { select(wire.id) }
}

pub fn add_wire(from: Piece, to: Piece) {
  id = work.plan.unused_id() else return refuse(plan_is_full)
  put_wire(Wire(id, work.plan.unused_name(wires.prefix), from, to, work.plan.radius))
}

pub fn raise(support: Support, height: Height) {
  if change_plan((edit plan) => plan.raise(support, height)) { select(support.id()) }
}

pub fn add(kind: Kind, near: Vector) { add_like(Piece(1, kind.label, kind, 0.0, 0.0), near) }

pub fn duplicate(piece: Piece) { add_like(piece, centre_of(piece)) }

fn add_like(model: Piece, near: Vector) {
  id = work.plan.unused_id() else return refuse(plan_is_full)
  fresh = Piece { ..model, id, name: work.plan.unused_name(model.kind.prefix) }
  put(placing.settled(work.plan, fresh, near) else return refuse("There's no room left for that."))
}

pub fn rotate(piece: Piece) {
  put(Piece { ..piece, width: piece.depth, depth: piece.width })
}

pub fn remove(id: Id) {
  if change_plan((edit plan) => plan.remove(id)) { select(none) }
}

pub fn resize_site(site: Site) { _ = change_plan((edit plan) => plan.resize(site)) }

pub fn rename_site(name: Name) { _ = change_plan((edit plan) => plan.name = name) }

pub fn set_radius(radius: Radius) { _ = change_plan((edit plan) => plan.radius = radius) }

pub fn set_spacing(spacing: Spacing) { _ = change_plan((edit plan) => plan.spacing = spacing) }

pub fn set_line(from: Spot, to: Spot) {
  if from == to { return refuse("A and B can't be in the same place.") }
  work.save(Project(work.plan, Line { from, to }))
}
