// What's saved: a plan, and the line along which its section is drawn.
import json { Json }
import ./metres { Metres }
import ./pieces { Position }
import ./plans { Plan, Site }

pub data Spot { x: Position, y: Position }
pub Spot is Json

pub data Line { from: Spot, to: Spot } where from != to
pub Line is Json

pub data Project { plan: Plan, line: Line }
pub Project is Json

pub fn middle(site: Site) -> Spot {
  Spot { x: Metres.units(site.width.units / 2), y: Metres.units(site.depth.units / 2) }
}

pub fn west_to_east(site: Site, through: Spot) -> Line {
  Line { from: Spot { ..through, x: 0.0 }, to: Spot { ..through, x: site.width } }
}

pub fn north_to_south(site: Site, through: Spot) -> Line {
  Line { from: Spot { ..through, y: 0.0 }, to: Spot { ..through, y: site.depth } }
}

// If the site has shrunk away from an end of the line, the line goes back to the middle.
pub fn Project.with_plan(self, plan: Plan) -> Project {
  site = plan.site
  is_inside = [@line.from, @line.to].all(end => end.x <= site.width and end.y <= site.depth)
  Project { plan, line: if is_inside { @line } else { west_to_east(site, middle(site)) } }
}

pub fn empty() -> Project {
  site = Site { width: 100.0, depth: 60.0 }
  Project { plan: Plan("New substation", site), line: west_to_east(site, middle(site)) }
}
