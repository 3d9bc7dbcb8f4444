// The selection, and the changes that the page's controls make.
import ../rules/pieces { Id }
import ../rules/plans { Radius, Spacing }
import ./work

pub var selected_id: Id? = none
pub live selected = if @selected_id is some(id) { work.plan.get(id) } else { none }

pub fn select(id: Id?) { @selected_id = id }

pub fn set_radius(radius: Radius) {
  var plan = copy work.plan
  plan.radius = radius
  work.save_plan(plan)
}

pub fn set_spacing(spacing: Spacing) {
  var plan = copy work.plan
  plan.spacing = spacing
  work.save_plan(plan)
}
