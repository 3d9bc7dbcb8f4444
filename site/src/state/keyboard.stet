// The page's shortcuts.
import widgets/shortcuts { Command }
import ../geometry/placing { grid_step }
import ../rules/metres { Metres }
import ../rules/pieces { Height, Piece, Position }
import ../rules/wires { Wire }
import ./editing
import ./modes
import ./plan_pointer
import ./stringing
import ./work

pub type Shortcut =
  | add_mast
  | string_wire
  | taller
  | shorter
  | rotate
  | duplicate
  | delete
  | back_out
  | undo
  | redo

pub const commands: List<Command<Shortcut>> = [
  Command { id: :add_mast, label: "Add a mast", keys: "m" },
  Command { id: :string_wire, label: "String a wire", keys: "w" },
  Command { id: :taller, label: "Make it 0.1 m taller", keys: "]" },
  Command { id: :shorter, label: "Make it 0.1 m shorter", keys: "[" },
  Command { id: :rotate, label: "Rotate it", keys: "r" },
  Command { id: :duplicate, label: "Duplicate it", keys: "d" },
  Command { id: :delete, label: "Delete it", keys: "delete" },
  Command { id: :back_out, label: "Cancel a drag or a wire, or deselect", keys: "escape" },
  Command { id: :undo, label: "Undo", keys: "mod+z" },
  Command { id: :redo, label: "Redo", keys: "mod+shift+z" },
]

var listener = shortcuts.Listener()

pub fn press(event: KeyEvent) {
  shortcut = @listener.press(event, commands) else return
  match shortcut {
    :add_mast => {
      editing.add(:mast, plan_pointer.middle)
      Window.focus("plan")
    }
    :string_wire => stringing.start(true)
    :taller => grow(0.1)
    :shorter => grow(-0.1)
    :rotate => editing.rotate(editing.selected else return)
    :duplicate => editing.duplicate(editing.selected else return)
    :delete => editing.remove(editing.selected?.id else editing.selected_wire?.id else return)
    :back_out => modes.back_out()
    :undo => work.step_back()
    :redo => work.step_forward()
  }
}

fn grow(amount: Metres) {
  if editing.selected_wire is some(wire) {
    editing.put_wire(Wire { ..wire, height: Height.of(wire.height + amount) else return })
  } else if editing.selected is some(piece) and piece.kind != :road {
    editing.put(Piece { ..piece, height: Height.of(piece.height + amount) else return })
  }
}

// Only the plan passes its keys here, since sliders and tabs need the arrows for themselves.
pub fn press_on_plan(event: KeyEvent) {
  if editing.selected is some(piece) { nudge(piece, event) } else { plan_pointer.steer(event) }
}

fn nudge(piece: Piece, event: KeyEvent) {
  (east, south) = match event.key {
    "ArrowLeft" => (-1, 0)
    "ArrowRight" => (1, 0)
    "ArrowUp" => (0, -1)
    "ArrowDown" => (0, 1)
    else => return
  }

  event.prevent_default()
  x = Position.of(piece.x + grid_step * east) else return
  y = Position.of(piece.y + grid_step * south) else return
  editing.put(Piece { ..piece, x, y })
}
