import ../geometry/vector { Vector }
import ./measured { Measured }

// The box that a drawing fills. It reports its size, so that labels can be kept at one size.
pub view Frame(on.resize: Vector, children: view()) {
  <Measured class="frame" on.resize={on.resize(value)}>children()</Measured>
}
