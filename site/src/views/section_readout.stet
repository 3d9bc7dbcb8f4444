// The slider below the section, and what the sphere does at the place that it picks.
import ../state/probe
import ../state/work
import ../wording { listed }

pub view Readout() {
  // The sphere sags little between wires, so a tenth of a metre would hide what decides a verdict.
  places = if probe.wires.is_empty() { 1 } else { 2 }

  <div class="legend">
    <input
      type="range"
      aria-label="Distance along the section"
      min="0"
      max={work.cut.length}
      step="0.5"
      value={probe.distance}
      on.input={probe.move_to(value)}
    />
    <span id="readout">
      "At {probe.distance.to_fixed(1)} m the sphere comes down to "
      <b>"{probe.height.to_fixed(places)} m"</b>
      ", resting on {listed(probe.supports)}."
    </span>
  </div>
}
