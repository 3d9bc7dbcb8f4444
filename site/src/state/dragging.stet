// A drag on the plan. It changes a draft, which is saved as one step when the pointer is let go.
import ../geometry/placing
import ../geometry/vector { Vector, centre_of }
import ../rules/pieces { Id, Piece }
import ./editing
import ./work

// `offset` leads from the pointer to the piece's centre, so that the piece doesn't jump.
type Grip = piece(id: Id, offset: Vector)

var grip: Grip? = none
var wanted: Piece? = none

// Anything else that changes the project drops the draft, and so ends the drag.
pub live is_active = work.draft is not none

// Where the pointer is asking for the piece to go, if it can't go there.
pub live refused: Piece? = if @is_active
    and @wanted is some(piece)
    and work.plan.objection(piece) is not none {
  piece
} else {
  none
}

// Takes hold of whatever is at a place, if anything is.
pub fn grab(at: Vector, slack: F64) {
  piece = placing.piece_at(work.plan, at, slack) else return
  editing.select(piece.id)
  begin(:piece(piece.id, centre_of(piece) - at))
}

fn begin(held: Grip) {
  @grip = held
  @wanted = none
  work.try_out(work.project)
}

pub fn move_to(at: Vector) {
  if not @is_active { return }
  held = @grip else return
  match held {
    :piece(id, offset) => move_piece(id, at + offset)
  }
}

fn move_piece(id: Id, centre: Vector) {
  var project = copy work.project
  piece = project.plan.get(id) else return
  target = placing.moved(piece, centre, project.plan.site)
  @wanted = target
  project.plan.put(placing.slid(project.plan, piece, target)) catch _ {
    panic("slid only gives free places")
  }

  work.try_out(project)
}

pub fn finish() { work.save(work.project) }

pub fn cancel() { work.drop_draft() }
