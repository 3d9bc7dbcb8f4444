// What's saved: a plan, and the line along which its section is drawn.
import json { Json }
import ./metres { Metres }
import ./pieces { Piece, Position }
import ./plans { Plan, Refusal, Site }
import ./wires { Wire }

pub data Spot { x: Position, y: Position }
pub Spot is Json

pub data Line { from: Spot, to: Spot } where from != to
pub Line is Json

fn Line.is_inside(self, site: Site) -> Bool {
  max(@from.x, @to.x) <= site.width and max(@from.y, @to.y) <= site.depth
}

pub type Project { pub readonly plan: Plan, pub readonly line: Line }
  // Both ends of the line are inside the fence, or on it.
  claim @line.from.x <= @plan.site.width and @line.from.y <= @plan.site.depth
  claim @line.to.x <= @plan.site.width and @line.to.y <= @plan.site.depth

pub Project is Json

// A file, or what an earlier version saved, may have its line anywhere. That's no reason to lose
// the plan, so the line is put right as it's read.
pub data Stored { plan: Plan, line: Line }
pub Stored is Json

pub Project is StandIn {
  fn stand_in(self) -> Stored { Stored { plan: @plan, line: @line } }

  fn from_stand_in(take stored: Stored) -> Project? { Project(stored.plan, stored.line) }
}

// Just enough of a file to say what's wrong with its wires.
data Sketch { plan: Parts }
data Parts { site: Site, pieces: List<Piece>, wires: List<Wire> }
Sketch is Json
Parts is Json

// Why a file was refused, if it's because of a wire that couldn't have been strung.
pub fn objection_to_wires(text: Str) -> Refusal? {
  parts = (try json.try_decode<Sketch>(text)).plan
  var plan = Plan("Sketch", parts.site)
  for piece in parts.pieces {
    plan.put(piece) catch _ { return none }
  }

  for wire in parts.wires {
    if plan.wire(wire.id) is not none { return :id_in_use }
    plan.put_wire(wire) catch refusal { return refusal }
  }

  none
}

// A line that has an end outside the fence goes back to the middle of the site.
pub fn Project.new(plan: Plan, line: Line) -> Project {
  claim result.plan == plan
  claim (result.line == line)
    == every end in [line.from, line.to] { end.x <= plan.site.width and end.y <= plan.site.depth }

  site = plan.site
  Project { plan, line: if line.is_inside(site) { line } else { west_to_east(site, middle(site)) } }
}

pub fn middle(site: Site) -> Spot {
  Spot { x: Metres.units(site.width.units / 2), y: Metres.units(site.depth.units / 2) }
}

pub fn west_to_east(site: Site, through: Spot) -> Line {
  Line { from: Spot { ..through, x: 0.0 }, to: Spot { ..through, x: site.width } }
}

pub fn north_to_south(site: Site, through: Spot) -> Line {
  Line { from: Spot { ..through, y: 0.0 }, to: Spot { ..through, y: site.depth } }
}

pub fn empty() -> Project {
  site = Site { width: 100.0, depth: 60.0 }
  Project(Plan("New substation", site), west_to_east(site, middle(site)))
}
