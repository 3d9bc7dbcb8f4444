// The verdict on the whole site.
import ./findings { Finding, assess, is_safe_at }
import ./pieces { Piece }
import ./plans { Plan, protects }

pub type Outcome = bare | unsafe | doubtful | safe

pub fn exposed_items(found: [Finding]) -> List<Piece> {
  found.filter(finding => not finding.is_protected()).map(finding => finding.item)
}

pub fn has_doubts(found: [Finding]) -> Bool { found.any(it => it.is_touched_between_samples) }

pub fn outcome(found: [Finding]) -> Outcome {
  if found.is_empty() {
    :bare
  } else if found.any(finding => not finding.is_protected()) {
    :unsafe
  } else if has_doubts(found) {
    :doubtful
  } else {
    :safe
  }
}

pub proof fn the_outcome_is_true(plan: Plan) {
  spec said = outcome(assess(plan))

  // The site is called safe when it has equipment and the sphere can touch none of it, and only
  // then.
  claim (said == :safe)
    == (not plan.equipment().is_empty()
      and every item in plan.equipment() { is_safe_at(plan.shield(), item, item.height) })
  claim (said == :unsafe) == any item in plan.equipment() { not protects(plan, item) }
  claim (said == :bare) == plan.equipment().is_empty()
}

pub proof fn just_the_exposed_are_listed(plan: Plan) {
  claim exposed_items(assess(plan)) == plan.equipment().filter(item => not protects(plan, item))

  prove every finding in assess(plan) { finding.is_protected() == protects(plan, finding.item) }
}
