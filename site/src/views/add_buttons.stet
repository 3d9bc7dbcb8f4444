import icons { Icon }
import widgets/menus
import ../rules/pieces { Kind }
import ../state/editing
import ../state/modes
import ../state/plan_pointer
import ../state/stringing

fn add(kind: Kind) { editing.add(kind, plan_pointer.middle) }

pub view AddButtons() {
  <button class="primary small" on.click={add(:mast)}><Icon name={icons.zap}/>"Add a mast"</button>
  <button
    class="small"
    aria-pressed={modes.is_stringing}
    on.click={
      if modes.is_stringing {
        modes.stop_stringing()
      } else {
        stringing.start(event.click_count == 0)
      }
    }
  >
    <Icon name={icons.utility_pole}/>"String a wire"
  </button>
  <menus.Menu class="small">
    view label() { <Icon name={icons.plus}/>"Add equipment" }
    for kind in Kind.all if kind != :mast {
      if kind == :road { <hr/> }
      <menus.MenuItem on.click={add(kind)}>{kind.label}</menus.MenuItem>
    }
  </menus.Menu>
}
