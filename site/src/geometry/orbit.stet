// The viewpoint of the 3D view. It has no perspective, so the sphere is always a circle.
import ./vector { Vector, at_angle }

// Both angles are in radians. With no turn the viewer is to the south, and with no tilt, level.
pub data Orbit { turn: F64 = 0.4, tilt: F64 = 0.52 }

pub fn Orbit.moved(self, turn: F64, tilt: F64) -> Orbit {
  Orbit { turn: @turn + turn, tilt: (@tilt + tilt).clamp(0.05, 1.5) }
}

// The middle of the site is drawn at the pixel `anchor`.
pub data Eye { orbit: Orbit, middle: Vector, anchor: Vector, scale: F64 }

// The scale goes by the site's diagonal, so it doesn't change as the site turns.
pub fn Eye.new(orbit: Orbit, site: Vector, tallest: F64, frame: Vector) -> Eye {
  rise = tallest * orbit.tilt.cos()
  scale = min(frame.x / site.length(), 0.94 * frame.y / (site.length() * orbit.tilt.sin() + rise))
  Eye { orbit, middle: site / 2.0, anchor: (frame + Vector { y: rise * scale }) / 2.0, scale }
}

fn Eye.rightward(self) -> Vector { at_angle(@orbit.turn) }

pub fn Eye.to_viewer(self) -> Vector { @rightward().quarter_turned() }

// This grows toward the viewer.
pub fn Eye.nearness(self, at: Vector) -> F64 { (at - @middle).dot(@to_viewer()) }

pub fn Eye.pixel(self, at: Vector, height: F64) -> Vector {
  x = (at - @middle).dot(@rightward())
  y = @nearness(at) * @orbit.tilt.sin() - height * @orbit.tilt.cos()
  @anchor + Vector { x, y } * @scale
}

test "from the south, east is to the right, and both north and up are toward the top" {
  eye = Eye {
    orbit: Orbit { turn: 0.0, tilt: 0.6.asin() },
    middle: Vector {},
    anchor: Vector {},
    scale: 2.0,
  }

  expect (eye.pixel(Vector { x: 3.0, y: -10.0 }, 5.0) - Vector { x: 6.0, y: -20.0 }).length()
    < 0.001
}
