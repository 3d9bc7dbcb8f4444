// The made-up yard that a first visit shows. Some of it is left exposed on purpose.
import ./pieces { Extent, Height, Kind, Name, Piece, Position }
import ./plans { Plan, Site }
import ./projects { Line, Project, Spot }

// Each row has a name, a kind, x, y, a width, a depth and a height.
const rows: List<(Name, Kind, Position, Position, Extent, Extent, Height)> = [
  ("Service road", :road, 55.0, 45.0, 110.0, 5.0, 0.0),
  ("Access road", :road, 80.0, 60.5, 5.0, 27.0, 0.0),
  ("G1", :gantry, 28.0, 7.0, 12.0, 1.0, 10.0),
  ("G2", :gantry, 62.0, 7.0, 12.0, 1.0, 10.0),
  ("SA1", :arrester, 28.0, 12.0, 7.0, 1.0, 4.5),
  ("SA2", :arrester, 62.0, 12.0, 7.0, 1.0, 4.5),
  ("DS1", :isolator, 28.0, 17.0, 7.0, 2.0, 5.5),
  ("DS2", :isolator, 62.0, 17.0, 7.0, 2.0, 5.5),
  ("CB1", :breaker, 28.0, 22.5, 7.0, 2.0, 5.0),
  ("CB2", :breaker, 62.0, 22.5, 7.0, 2.0, 5.0),
  ("Main bus", :busbar, 52.0, 30.0, 72.0, 4.0, 8.0),
  ("CB3", :breaker, 28.0, 37.5, 7.0, 2.0, 5.0),
  ("CB4", :breaker, 62.0, 37.5, 7.0, 2.0, 5.0),
  ("T1", :transformer, 28.0, 54.0, 10.0, 7.0, 6.5),
  ("T2", :transformer, 62.0, 54.0, 10.0, 7.0, 6.5),
  ("Switch room", :building, 36.0, 66.5, 22.0, 7.0, 4.0),
  ("Control room", :building, 96.0, 61.0, 16.0, 10.0, 4.0),
  ("M1", :mast, 14.0, 5.0, 2.0, 2.0, 18.0),
  ("M2", :mast, 47.0, 5.0, 2.0, 2.0, 18.0),
  ("M3", :mast, 80.0, 5.0, 2.0, 2.0, 18.0),
  ("M4", :mast, 14.0, 39.0, 2.0, 2.0, 21.0),
  ("M5", :mast, 81.0, 36.0, 2.0, 2.0, 18.0),
  ("M6", :mast, 37.0, 60.0, 2.0, 2.0, 24.0),
  ("M7", :mast, 96.0, 53.0, 2.0, 2.0, 14.0),
]

pub fn project() -> Project {
  var plan = Plan("Highveld 132/11 kV (example)", Site { width: 110.0, depth: 74.0 })
  plan.radius = 45.0
  for i, (name, kind, x, y, width, depth, height) in rows {
    plan.put(Piece { id: i + 1, name, kind, x, y, width, depth, height }) catch _ {
      panic("the example breaks the plan's rules")
    }
  }

  Project(plan, Line { from: Spot { x: 3.0, y: 56.5 }, to: Spot { x: 107.0, y: 56.5 } })
}
