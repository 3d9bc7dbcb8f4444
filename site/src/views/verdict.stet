import icons { Icon }
import ../state/work

pub view Verdict() {
  (total, exposed) = (work.found.size, work.exposed.size)

  <section
    class="verdict"
    class.safe={total > 0 and exposed == 0}
    class.unsafe={exposed > 0}
    role="status"
  >
    <Icon
      name={
        if exposed > 0 {
          icons.zap
        } else if total > 0 {
          icons.shield_check
        } else {
          icons.land_plot
        }
      }
    />
    <div>
      <h2 id="verdict">
        if total == 0 {
          "No equipment yet"
        } else if exposed == 0 {
          "Everything is protected"
        } else {
          "{exposed.with_noun("item is", "items are")} exposed"
        }
      </h2>
      <p id="tally">
        if total == 0 {
          "Add some, and then place masts around it."
        } else {
          "{total - exposed} of {total} protected, with tops sampled every {work.plan.spacing} m"
        }
      </p>
    </div>
  </section>
}
