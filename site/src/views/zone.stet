// The part of the site that's protected at a chosen height, as it's shaded on the plan.
import ../geometry/camera
import ../geometry/shapes { region_path }
import ../rules/metres { Metres, to_float }
import ../state/editing
import ../state/work

var level: Metres = work.exposed.first()?.height else 6.0

// Nothing is protected above the tallest piece, so the slider needn't go further.
live ceiling: Metres = max(25.0, work.plan.pieces.map(piece => piece.height).max() else 0.0)

live selected_top: Metres? = if editing.selected is some(piece) and piece.kind.is_equipment() {
  piece.height
} else {
  none
}

// The zone moves to the top of the selected item, where it explains that item's verdict.
task follow_selection {
  restart on @selected_top, editing.selected_id

  @level = @selected_top else return
}

pub view Zone() {
  size = camera.size_of(work.plan.site)

  <mask id="sheltered">
    <path fill="white" d={region_path(work.canopy.protected_ground())}/>
    <path fill="black" d={region_path(work.canopy.cuts_at(to_float(@level)))}/>
  </mask>
  <rect class="zone" width={size.x} height={size.y} mask="url(#sheltered)"/>
}

pub view Legend(children: view()) {
  <div class="legend">
    <span><i class="exposed-swatch"></i>"Exposed top"</span>
    if not work.ignored_wires.is_empty() {
      <span><i class="ignored-swatch"></i>"Wire that counts for nothing"</span>
    }
    <span id="level"><i class="zone-swatch"></i>"Protected at a height of {@level} m"</span>
    <input
      type="range"
      aria-label="Height of the protected zone"
      min="0"
      max="{max(@level, @ceiling)}"
      step="0.1"
      value={edit @level}
    />
    children()
  </div>
}
