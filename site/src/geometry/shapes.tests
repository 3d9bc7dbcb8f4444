import ../rules/findings { assess }
import ../rules/metres { Metres }
import ../rules/plans { Spacing }
import ../rules/space { Span }
import ../rules/strike { Top }
import ../rules/yards { item, mast, yard }

type Small = Metres where 0.2 <= it <= 4.0

// M1 protects tops of this height for 9 m, which is about as far as the item's centre.
test "a sample is shaded just if a search of that one point finds it exposed" (
  width: Small,
  depth: Small,
  spacing: Spacing,
) {
  var plan = yard([mast(1, 30.0, 30.0, 18.0), item(2, 37.2, 35.4, width, depth, 5.0)])
  plan.spacing = spacing
  finding = assess(plan)[0]
  (grid, shaded) = (finding.grid, shading(finding))
  expect 0 < finding.exposed_samples() < finding.samples()
  expect shaded.all(box => box.corners().all(it => outline(finding.item).distance_to(it) == 0.0))
  for column in 0..=grid.whole().xs.high {
    for row in 0..=grid.whole().ys.high {
      sample = grid.sample(column, row)
      spot = Top { area: Area { xs: Span.at(sample.x), ys: Span.at(sample.y) }, height: 5_000 }
      at = Vector { x: F64(sample.x) / 1000.0, y: F64(sample.y) / 1000.0 }
      expect shaded.any(box => box.distance_to(at) == 0.0)
        == (strike.find(plan.shield(), spot) is not none)
    }
  }
}
