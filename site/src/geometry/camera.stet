// Where the site is drawn in the plan's frame.
import ../rules/metres { to_float }
import ../rules/plans { Site }
import ./vector { Vector }

// This many pixels are left around the fence, for its scales.
pub const margin = 32.0

// `origin` is the pixel of the site's north-west corner, and `scale` is in pixels a metre.
pub data Camera { origin: Vector, scale: F64 }

pub fn Camera.place_under(self, pixel: Vector) -> Vector { (pixel - @origin) / @scale }

pub fn size_of(site: Site) -> Vector { Vector { x: to_float(site.width), y: to_float(site.depth) } }

pub fn fitted(site: Site, frame: Vector) -> Camera {
  size = size_of(site)
  scale = max(0.1, min((frame.x - 2.0 * margin) / size.x, (frame.y - 2.0 * margin) / size.y))
  Camera { origin: (frame - size * scale) / 2.0, scale }
}

// Round distances from 0 to `length`, which are at least `least_step` apart.
pub fn ticks(length: F64, least_step: F64) -> List<Int> {
  step = [1, 2, 5, 10, 20, 50].first_where(it => F64(it) >= least_step) else 100
  List.filled_by(length.floor().to_int_clamped(0, 1000) / step + 1, i => i * step)
}

expect ticks(44.0, 6.0) == [0, 10, 20, 30, 40]
