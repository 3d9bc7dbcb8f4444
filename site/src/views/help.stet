import icons
import widgets/dialog
import widgets/shortcuts
import ../state/keyboard
import ../state/work
import ./icon_button { IconButton }

pub view Primer() {
  <section class="panel primer">
    <svg
      viewBox="0 0 260 92"
      role="img"
      aria-label="A sphere leans on a mast, and touches one of two items"
    >
      <path class="sheltered" d="M60 30A100 100 0 0 0 151.7 90H0V85A100 100 0 0 0 60 30"/>
      <rect x="68" y="72" width="18" height="18"/>
      <rect class="struck" x="150" y="72" width="26" height="18"/>
      <circle cx="151.7" cy="-10" r="100"/>
      <path class="steel" d="M60 30V90M0 90H260"/>
    </svg>
    <p class="muted">
      "Picture a ball with a radius of {work.plan.radius} m rolling over the site. Lightning can strike whatever it touches. "
      "Drag the masts, raise them or string wires between them, until they hold it off all the equipment."
    </p>
  </section>
}

pub view HelpButton() {
  var is_open = false

  <IconButton label="Help" icon={icons.circle_question_mark} on.click={@is_open = true}/>
  if @is_open {
    <dialog.Dialog aria-label="How it works" on.close={@is_open = false}>
      <div class="stack">
        <div class="row">
          <h2>"How it works"</h2>
          <IconButton class="end" label="Close" icon={icons.x} on.click={@is_open = false}/>
        </div>
        <Explanation/>
        <h3>"Keys"</h3>
        <p>
          "On the plan, the arrow keys move the selected piece. With nothing selected they pan, "
          "and the ends of the section can be typed in the panel for the site."
        </p>
        <shortcuts.Sheet commands={keyboard.commands}/>
      </div>
    </dialog.Dialog>
  }
}

view Explanation() {
  <p>
    "Each item's top is tested on a grid of samples that includes its edges and corners. "
    "It's " <b>"protected"</b> " only if the sphere can touch none of them. "
    "A smaller sphere stands for a weaker stroke, and is the stricter test."
  </p>
  <p>
    "An item's " <b>"margin"</b> " is how much taller it could be with its whole top protected. "
    "It has none if the sphere reaches the ground within its footprint."
  </p>
  <p>
    "A " <b>"wire"</b> " is judged as straight and level, at its fixing height less its sag. "
    "If it's fixed higher than the sphere's radius it counts for nothing, since the sphere could get beneath it."
  </p>
  <p>
    "The ground is taken to be level, and only masts and wires hold the sphere off. "
    "Electrical clearances and earthing aren't checked, so this is a planning aid and not a finished design."
  </p>
}
