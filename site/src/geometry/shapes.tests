import ../rules/findings { assess }
import ../rules/metres { Metres }
import ../rules/plans { Spacing }
import ../rules/projects { Line, Spot }
import ../rules/space { Span }
import ../rules/strike { Top }
import ../rules/yards { item, mast, yard }
import ./sections { cut_along, place_of }

type Small = Metres where 0.2 <= it <= 4.0

// M1 protects tops of this height for 9 m, which is about as far as the item's centre.
test "a sample is shaded just if a search of that one point finds it exposed" (
  width: Small,
  depth: Small,
  spacing: Spacing,
) {
  var plan = yard([mast(1, 30.0, 30.0, 18.0), item(2, 37.2, 35.4, width, depth, 5.0)])
  plan.spacing = spacing
  finding = assess(plan)[0]
  (grid, shaded) = (finding.grid, shading(finding))
  expect 0 < finding.exposed_samples() < finding.samples()
  expect shaded.all(box => box.corners().all(it => outline(finding.item).distance_to(it) == 0.0))
  for column in 0..=grid.whole().xs.high {
    for row in 0..=grid.whole().ys.high {
      sample = grid.sample(column, row)
      spot = Top { area: Area { xs: Span.at(sample.x), ys: Span.at(sample.y) }, height: 5_000 }
      at = Vector { x: F64(sample.x) / 1000.0, y: F64(sample.y) / 1000.0 }
      expect shaded.any(box => box.distance_to(at) == 0.0)
        == (strike.find(plan.shield(), spot) is not none)
    }
  }
}

type Near = Metres where 0.0 <= it <= 12.0

test "a line in any direction is cut just where it's inside a box" (
  from: (Near, Near),
  to: (Near, Near),
) {
  if from == to { return }
  line = Line { from: Spot { x: from.0, y: from.1 }, to: Spot { x: to.0, y: to.1 } }
  box = Rectangle { west: 2.0, north: 1.0, east: 9.0, south: 5.0 }
  stretch = box.stretch_of(cut_along(line))
  run = place_of(line.to) - place_of(line.from)
  for i in 1..50 {
    moved = run * (F64(i) / 50.0)
    at = place_of(line.from) + moved
    if stretch is some(inside) and inside.from <= moved.length() <= inside.to {
      expect box.distance_to(at) < 0.001
    } else {
      expect box.grown(-0.001).distance_to(at) > 0.0
    }
  }
}
