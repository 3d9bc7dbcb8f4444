import ../geometry/vector { Vector }

// The sphere, as each drawing shows it.
pub view Globe(at: Vector, radius: F64) {
  <circle class="globe" cx={at.x} cy={at.y} r={radius} fill="url(#glass)"/>
}

// Every Globe is filled with this, so the page draws it once.
pub view Glass() {
  <svg width="0" height="0" aria-hidden="true">
    <radialGradient id="glass" fx="0.38" fy="0.3">
      <stop offset="0.6" stop-opacity="0.02"/>
      <stop offset="0.9" stop-opacity="0.1"/>
      <stop offset="1" stop-opacity="0.24"/>
    </radialGradient>
  </svg>
}
