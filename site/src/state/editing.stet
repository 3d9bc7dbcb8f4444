// The selection, and the changes that the page's controls make.
import widgets/toasts
import ../geometry/placing
import ../geometry/vector { Vector, centre_of }
import ../rules/example
import ../rules/pieces { Height, Id, Kind, Name, Piece }
import ../rules/plans { Radius, Refusal, Site, Spacing }
import ../rules/projects { Line, Project, Spot }
import ../rules/supports { Support }
import ../rules/wires { Wire }
import ../wording
import ./work

const plan_is_full = "A plan holds at most {pieces.max_pieces} pieces."

// The example opens with the mast selected that can cover what it leaves exposed.
pub var selected_id: Id? = if work.project == example.project() {
  work.masts.last()?.id
} else {
  none
}

pub live selected = if @selected_id is some(id) { work.plan.get(id) } else { none }
pub live selected_wire = if @selected_id is some(id) { work.plan.wire(id) } else { none }

pub fn select(id: Id?) { @selected_id = id }

pub fn refuse(reason: Str) { toasts.show(reason, kind: :warning) }

// Adds or changes a piece and selects it, or else says why it can't.
pub fn put(piece: Piece) {
  var plan = copy work.plan
  plan.put(piece) catch refusal { return refuse(wording.explain(refusal)) }
  work.save_plan(plan)
  select(piece.id)
}

// The same for a wire.
pub fn put_wire(wire: Wire) {
  var plan = copy work.plan
  plan.put_wire(wire) catch refusal { return refuse(wording.explain(refusal)) }
  work.save_plan(plan)
  select(wire.id)
}

pub fn add_wire(from: Piece, to: Piece) {
  id = work.plan.unused_id() else return refuse(plan_is_full)
  put_wire(Wire(id, work.plan.unused_name(wires.prefix), from, to, work.plan.radius))
}

pub fn raise(support: Support, height: Height) {
  var plan = copy work.plan
  plan.raise(support, height)
  work.save_plan(plan)
  select(support.id())
}

pub fn add(kind: Kind, near: Vector) { add_like(Piece(1, kind.label, kind, 0.0, 0.0), near) }

pub fn duplicate(piece: Piece) { add_like(piece, centre_of(piece)) }

fn add_like(model: Piece, near: Vector) {
  id = work.plan.unused_id() else return refuse(plan_is_full)
  fresh = Piece { ..model, id, name: work.plan.unused_name(model.kind.prefix) }
  put(placing.settled(work.plan, fresh, near) else return refuse("There's no room left for that."))
}

pub fn rotate(piece: Piece) {
  put(Piece { ..piece, width: piece.depth, depth: piece.width })
}

pub fn remove(id: Id) {
  var plan = copy work.plan
  plan.remove(id)
  work.save_plan(plan)
  select(none)
}

pub fn resize_site(site: Site) {
  var plan = copy work.plan
  plan.resize(site) catch refusal { return refuse(wording.explain(refusal)) }
  work.save_plan(plan)
}

pub fn set_line(from: Spot, to: Spot) {
  if from == to { return refuse("A and B can't be in the same place.") }
  work.save(Project(work.plan, Line { from, to }))
}

pub fn rename_site(name: Name) {
  var plan = copy work.plan
  plan.name = name
  work.save_plan(plan)
}

pub fn set_radius(radius: Radius) {
  var plan = copy work.plan
  plan.radius = radius
  work.save_plan(plan)
}

pub fn set_spacing(spacing: Spacing) {
  var plan = copy work.plan
  plan.spacing = spacing
  work.save_plan(plan)
}
