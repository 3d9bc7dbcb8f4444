// The project that's open, and what follows from it.
import ../geometry/canopy { Canopy }
import ../rules/example
import ../rules/findings { assess }

pub var project = example.project()

pub live plan = @project.plan
pub live masts = @plan.masts()
live radius = @plan.radius
pub live found = assess(@plan)
pub live exposed = @found.filter(it => not it.is_protected()).map(it => it.item)
pub live cover = Canopy(@masts, @radius)
