// A point on the section's line, and the sphere that reaches lowest over it.
import ../geometry/vector { Vector }
import ./work

const sweep_seconds = 9.0

// In a sweep, the sphere takes about this many seconds to catch up, so that it's seen to roll.
const lag_seconds = 0.15

var chosen_fraction: F64? = none

// Where the sphere has got to, while a sweep is under way.
var rolling_at: Vector? = none

// Until someone moves it, the probe stays on the last exposed top that the line crosses.
live last_exposure =
  work.crossed.flat_map(it => it.exposed).map(it => (it.from + it.to) / 2.0).max()

pub live distance =
  @chosen_fraction.map(it => it * work.cut.length) else @last_exposure else (work.cut.length / 2.0)

pub live place = work.cut.at(@distance)
live lowest = work.canopy.lowest_over(@place)
pub live height = @lowest.1
pub live ball = @rolling_at.map(at => work.canopy.field.drop_at(at)) else @lowest.0
pub live is_sweeping = @rolling_at is not none

pub live wires = work.canopy.wires_touching(@lowest.0).map(wire => wire.name)

pub live supports: List<Text> = work.canopy.masts_touching(@lowest.0).map(mast => mast.name)
  + @wires
  + if work.canopy.is_grounded(@lowest.0) { ["the ground"] } else { [] }

pub fn move_to(along: F64) {
  stop()
  @chosen_fraction = (along / work.cut.length).clamp(0.0, 1.0)
}

pub fn start() {
  move_to(0.0)
  @rolling_at = @lowest.0.at
}

pub fn stop() { @rolling_at = none }

task sweep {
  run while @is_sweeping

  var last_frame = await Window.next_frame()
  while @distance < work.cut.length {
    now = await Window.next_frame()

    // A hidden tab gets no frames, so a long gap counts as a short one.
    advance(min((now - last_frame) / 1000.0, 0.25))
    last_frame = now
  }

  stop()
}

fn advance(seconds: F64) {
  at = @rolling_at else return
  @chosen_fraction = min((@chosen_fraction else 0.0) + seconds / sweep_seconds, 1.0)
  @rolling_at = at + (@lowest.0.at - at) * min(seconds / lag_seconds, 1.0)
}
