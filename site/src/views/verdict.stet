// The verdict on the whole site.
import icons { Icon }
import ../rules/outcomes { Outcome }
import ../state/plan_pointer
import ../state/work
import ../wording
import ./measured { Measured }

live outcome = outcomes.outcome(work.found)

table icon_for(of: Outcome) -> icons.Drawing {
  :bare     => icons.land_plot
  :unsafe   => icons.zap
  :doubtful => icons.triangle_alert
  :safe     => icons.shield_check
}

// In a narrow window this is above the plan. So the room that it takes only follows its height
// while the plan isn't pressed, or else a new warning would move the plan from under the pointer.
pub view Verdict() {
  var height = 0.0
  var room = 0.0

  task make_room {
    run while not plan_pointer.is_pressed
    restart on @height

    @room = @height
  }

  <div class="room" class.measured={@room > 0.0} style.--height="{@room}px">
    <Measured class="banner" on.resize={@height = value.y}><Headline/></Measured>
  </div>
}

view Headline() {
  (total, exposed) = (work.found.size, work.exposed.size)

  <section class="verdict {@outcome.name}" role="status">
    <Icon name={icon_for(@outcome)}/>
    <div>
      <h2 id="verdict">
        match @outcome {
          :bare => "No equipment yet"
          :unsafe => "{exposed.with_noun("item is", "items are")} exposed"
          :doubtful => if work.can_sample_finer {
            "Sample more finely"
          } else {
            "Touched between samples"
          }
          :safe => "Everything is protected"
        }
      </h2>
      <p id="tally">
        if total == 0 {
          "Add some, then place masts around it."
        } else {
          "{total - exposed} of {total} protected · sampled every {work.plan.spacing} m"
        }
      </p>
      if not work.ignored_wires.is_empty() {
        <p id="ignored" class="alert warning">
          {wording.ignored(work.ignored_wires.map(wire => wire.name), work.plan.radius)}
        </p>
      }
      if not work.taut_wires.is_empty() {
        <p id="taut" class="alert warning">
          {wording.taut(work.taut_wires.map(wire => wire.name))}
        </p>
      }
    </div>
  </section>
}
