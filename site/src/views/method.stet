// The settings of the rolling sphere method.
import ../rules/plans { Radius }
import ../state/editing
import ../state/work
import ./inputs { LengthField }

// These are the protection levels of IEC 62305, which South Africa adopts as SANS 62305.
table Level | numeral: Str | radius: Radius {
  first     | "I"          | 20.0
  second    | "II"         | 30.0
  third     | "III"        | 45.0
  fourth    | "IV"         | 60.0
}

pub view Method() {
  <section class="panel" aria-label="Method">
    <div class="row">
      <h2>"Protection level"</h2>
      <div class="segmented end" role="group" aria-label="Protection level">
        for level in Level.all {
          <button
            class="small"
            aria-label="Level {level.numeral}"
            aria-pressed={work.plan.radius == level.radius}
            on.click={editing.set_radius(level.radius)}
          >
            {level.numeral}
          </button>
        }
      </div>
    </div>
    <div class="fields">
      <LengthField
        label="Sphere radius"
        length={work.plan.radius}
        limits={plans.radii}
        on.change={editing.set_radius(value)}
      />
      <LengthField
        label="Sampling distance"
        length={work.plan.spacing}
        limits={plans.spacings}
        on.change={editing.set_spacing(value)}
      />
    </div>
  </section>
}
