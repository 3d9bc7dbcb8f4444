// What the pointer does on the plan. It drags what's under it, and otherwise pans and zooms.
import extra/gestures
import ../geometry/camera { Camera }
import ../geometry/placing
import ../geometry/vector { Vector }
import ./dragging
import ./editing
import ./modes
import ./stringing
import ./work

const max_zoom = 12.0
const min_zoom = 0.5

var pointers = gestures.Pointers.new()
var placement = gestures.Placement {}

// This is settled at the press, so that a drag that's called off doesn't carry on as a pan.
var is_panning = false

pub var frame = Vector { x: 800.0, y: 500.0 }

live fit = camera.fitted(work.plan.site, @frame)

pub live lens = Camera {
  origin: @fit.origin * @placement.scale + Vector { x: @placement.x, y: @placement.y },
  scale: @fit.scale * @placement.scale,
}

pub live middle = @lens.place_under(@frame / 2.0)

pub live is_pressed = @pointers.count() > 0

pub fn resize(size: Vector) { @frame = size }

fn place_of(event: PointerEvent) -> Vector { @lens.place_under(Vector { x: event.x, y: event.y }) }

// How far a press may miss what it's aimed at, in metres.
fn leeway_of(event: PointerEvent) -> F64 {
  (if event.touch { 6.0 } else { 4.0 }) / @lens.scale
}

pub fn press(event: PointerEvent) {
  if event.button != 0 { return }
  @pointers.press(event)

  // A second finger calls off the drag, and makes this a pinch.
  dragging.cancel()
  if @pointers.count() == 1 and not modes.is_stringing {
    dragging.grab(place_of(event), leeway_of(event))
  }

  @is_panning = not dragging.is_active
}

pub fn move(event: PointerEvent) {
  motion = @pointers.move(event) else return
  if dragging.is_active { dragging.move_to(place_of(event)) } else if @is_panning { follow(motion) }
}

pub fn lift(event: PointerEvent) {
  was_tap = @pointers.lift(event)
  if dragging.is_active {
    dragging.finish()
  } else if was_tap and @is_panning {
    tap(place_of(event), leeway_of(event))
  }
}

fn tap(at: Vector, leeway: F64) {
  if not modes.is_stringing {
    return editing.select(placing.wire_at(work.plan, at, leeway)?.id)
  }

  if placing.piece_at(work.plan, at, leeway) is some(piece) and piece.kind == :mast {
    stringing.pick(piece)
  }
}

pub fn cancel(event: PointerEvent) {
  @pointers.cancel(event)
  dragging.cancel()
}

// A plan that's no longer drawn won't hear its pointers lift.
pub fn let_go_of_all() { @pointers = gestures.Pointers.new() }

pub fn turn_wheel(event: PointerEvent) {
  event.prevent_default()
  follow(gestures.wheel(event, always_zooms: true))
}

pub fn steer(event: KeyEvent) {
  follow(gestures.key(event, @frame.x, @frame.y) else return)
  event.prevent_default()
}

pub fn zoom(scale: F64) {
  follow(gestures.Motion { x: @frame.x / 2.0, y: @frame.y / 2.0, scale })
}

pub fn show_all() { @placement = gestures.Placement {} }

fn follow(motion: gestures.Motion) { @placement.follow(motion, min_zoom, max_zoom) }
