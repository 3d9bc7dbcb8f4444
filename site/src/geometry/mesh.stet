// The canopy over the site, as a net of knots.
import ./canopy { Canopy }
import ./vector { Vector }

const cells_along = 44.0

pub const shades = 12

pub data Knot { at: Vector, height: F64 }

// `threads` run across the site in both directions. `facets` has a list of cells for each shade.
pub data Mesh { threads: List<List<Knot>>, facets: List<List<List<Knot>>> }

pub fn Mesh.new(canopy: Canopy, site: Vector) -> Mesh {
  step = max(site.x, site.y) / cells_along
  (even_xs, even_ys) = (evenly(site.x, step), evenly(site.y, step))

  // A knot on each mast lets the net rise to its tip.
  xs = (even_xs + canopy.field.masts.map(mast => mast.at.x)).sorted()
  ys = (even_ys + canopy.field.masts.map(mast => mast.at.y)).sorted()
  rows = ys.map(y => xs.map(x => Knot {
    at: Vector { x, y },
    height: canopy.height_at(Vector { x, y }),
  }))

  var threads = rows.filter(row => even_ys.has(row[0].at.y))
  for column, x in xs {
    if even_xs.has(x) { threads.push(rows.map(row => row[column])) }
  }

  Mesh { threads, facets: shaded(rows) }
}

fn evenly(length: F64, step: F64) -> List<F64> {
  count = (length / step).round().to_int_clamped(1, 100)
  List.filled_by(count + 1, i => length * F64(i) / F64(count))
}

// The light is from the west, so a cell is darker the more steeply it falls to the east.
fn shaded(rows: [List<Knot>]) -> List<List<List<Knot>>> {
  var facets = List.filled(shades, List<List<Knot>>())
  for row in 1..rows.size {
    (north, south) = (rows[row - 1], rows[row])
    for column in 1..north.size {
      run = north[column].at.x - north[column - 1].at.x
      fall = north[column - 1].height - north[column].height
      shade = ((0.5 + fall.atan2(run) / 1.8) * F64(shades)).to_int_clamped(0, shades - 1)
      facets[shade].push([north[column - 1], north[column], south[column], south[column - 1]])
    }
  }

  facets
}
