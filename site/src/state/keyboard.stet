// The page's shortcuts.
import widgets/shortcuts { Command }
import ../geometry/placing { grid_step }
import ../rules/metres { Metres }
import ../rules/pieces { Height, Piece, Position }
import ../rules/wires { Wire }
import ./dragging
import ./editing
import ./plan_pointer
import ./stringing
import ./work

pub type Change = taller | shorter | rotate | duplicate | delete
pub type Shortcut = add_mast | string_wire | change(Change) | back_out | undo | redo

pub const commands: List<Command<Shortcut>> = [
  Command { id: :add_mast, label: "Add a mast", keys: "m" },
  Command { id: :string_wire, label: "String a wire", keys: "w" },
  Command { id: :change(:taller), label: "Make it 0.1 m taller", keys: "]" },
  Command { id: :change(:shorter), label: "Make it 0.1 m shorter", keys: "[" },
  Command { id: :change(:rotate), label: "Rotate it", keys: "r" },
  Command { id: :change(:duplicate), label: "Duplicate it", keys: "d" },
  Command { id: :change(:delete), label: "Delete it", keys: "delete" },
  Command { id: :back_out, label: "Cancel a drag or a wire, or deselect", keys: "escape" },
  Command { id: :undo, label: "Undo", keys: "mod+z" },
  Command { id: :redo, label: "Redo", keys: "mod+shift+z" },
]

var listener = shortcuts.Listener()

pub fn press(event: KeyEvent) {
  shortcut = @listener.press(event, commands) else return
  match shortcut {
    :add_mast => {
      editing.add(:mast, plan_pointer.middle)
      Window.focus("plan")
    }
    :string_wire => stringing.start(true)
    :change(change) => if editing.selected_wire is some(wire) {
      apply_to_wire(change, wire)
    } else {
      apply(change, editing.selected else return)
    }
    :back_out => back_out()
    :undo => work.step_back()
    :redo => work.step_forward()
  }
}

fn apply(change: Change, piece: Piece) {
  match change {
    :taller => grow(piece, 0.1)
    :shorter => grow(piece, -0.1)
    :rotate => editing.rotate(piece)
    :duplicate => editing.duplicate(piece)
    :delete => editing.remove(piece.id)
  }
}

fn apply_to_wire(change: Change, wire: Wire) {
  match change {
    :taller => editing.put_wire(Wire { ..wire, height: Height.of(wire.height + 0.1) else return })
    :shorter => editing.put_wire(Wire { ..wire, height: Height.of(wire.height - 0.1) else return })
    :rotate | :duplicate => {}
    :delete => editing.remove(wire.id)
  }
}

fn grow(piece: Piece, amount: Metres) {
  if piece.kind == :road { return }
  editing.put(Piece { ..piece, height: Height.of(piece.height + amount) else return })
}

fn back_out() {
  if not dragging.is_active and not dragging.is_ruling { editing.select(none) }
  dragging.cancel()
  dragging.set_ruling(false)
  stringing.stop()
}

// Only the plan passes its keys here, since sliders and tabs need the arrows for themselves.
pub fn press_on_plan(event: KeyEvent) {
  if editing.selected is some(piece) { nudge(piece, event) } else { plan_pointer.steer(event) }
}

fn nudge(piece: Piece, event: KeyEvent) {
  (east, south) = match event.key {
    "ArrowLeft" => (-1, 0)
    "ArrowRight" => (1, 0)
    "ArrowUp" => (0, -1)
    "ArrowDown" => (0, 1)
    else => return
  }

  event.prevent_default()
  x = Position.of(piece.x + grid_step * east) else return
  y = Position.of(piece.y + grid_step * south) else return
  editing.put(Piece { ..piece, x, y })
}
