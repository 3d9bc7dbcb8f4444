// What's saved: a plan, and the line along which its section is drawn.
import json { Json }
import ./pieces { Position }
import ./plans { Plan, Site }

pub data Spot { x: Position, y: Position }
pub Spot is Json

pub data Line { from: Spot, to: Spot } where from != to
pub Line is Json

pub data Project { plan: Plan, line: Line }
pub Project is Json
