// A drag on the plan. It changes a draft, which is saved as one step when the pointer is let go.
import ../geometry/placing
import ../geometry/sections { place_of }
import ../geometry/vector { Vector, centre_of }
import ../rules/pieces { Id, Piece }
import ../rules/projects { Line, Project, Spot }
import ./editing
import ./modes
import ./work

// `offset` leads from the pointer to the piece's centre, so that the piece doesn't jump. A grip
// on one end of the section's line holds the other end, which stays put.
type Grip = piece(id: Id, offset: Vector) | line_start(to: Spot) | line_end(from: Spot)

var grip: Grip? = none
var wanted: Piece? = none

// Anything else that changes the project drops the draft, and so ends the drag.
pub live is_active = work.draft is not none

// Where the pointer is asking for the piece to go, if it can't go there.
pub live refused: Piece? = if @is_active
    and @wanted is some(piece)
    and work.plan.objection(piece) is not none {
  piece
} else {
  none
}

// Takes hold of whatever is at a place, if anything is.
pub fn grab(at: Vector, leeway: F64) {
  held = grip_at(at, leeway) else return
  if held is :piece(id, _) { editing.select(id) }
  @grip = held
  @wanted = none
  work.try_out(work.project)
}

fn grip_at(at: Vector, leeway: F64) -> Grip? {
  if modes.is_ruling { return :line_end(placing.spot_near(at, work.plan.site)) }
  under = placing.piece_at(work.plan, at, leeway)
  if under?.kind != :mast {
    line = work.project.line
    if (place_of(line.to) - at).length() <= 3.0 * leeway { return :line_end(line.from) }
    if (place_of(line.from) - at).length() <= 3.0 * leeway { return :line_start(line.to) }
  }

  // A wire can't be dragged, but it can be selected where it crosses a road.
  if placing.wire_at(work.plan, at, leeway) is not none { return none }
  piece = try under
  :piece(piece.id, centre_of(piece) - at)
}

pub fn move_to(at: Vector) {
  if not @is_active { return }
  held = @grip else return
  match held {
    :piece(id, offset) => move_piece(id, at + offset)
    :line_start(to) => move_line(placing.spot_near(at, work.plan.site), to)
    :line_end(from) => move_line(from, placing.spot_near(at, work.plan.site))
  }
}

fn move_line(from: Spot, to: Spot) {
  if from == to { return }
  modes.stop_ruling()
  work.try_out(Project(work.plan, Line { from, to }))
}

fn move_piece(id: Id, centre: Vector) {
  var plan = copy work.plan
  piece = plan.get(id) else return
  target = placing.moved(piece, centre, plan.site)
  @wanted = target
  plan.put(placing.slid(plan, piece, target)) catch _ { panic("slid only gives free places") }
  work.try_out(Project(plan, work.project.line))
}

pub fn finish() { work.save(work.project) }

pub fn cancel() { work.drop_draft() }
