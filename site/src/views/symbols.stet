// How each piece looks from above. Lengths are in metres, and `pixel` is the length of one pixel.
import ../geometry/canopy { Circle }
import ../geometry/segments { segment_of }
import ../geometry/shapes { circles_path, line_path, outline, polygon_path, rectangles_path }
import ../geometry/vector { Vector, centre_of }
import ../rules/findings { Finding }
import ../rules/metres { to_float }
import ../rules/pieces { Piece }
import ../rules/wires { Wire }
import ../state/editing
import ../state/work

const phases = [-0.33, 0.0, 0.33]

// In pixels, for the ends of the section's line.
pub const handle_radius = 9.0

// In pixels, from the site's north-east corner.
pub const north_arrow = Vector { x: 17.0, y: 8.0 }

// Text that stays the same size at any zoom. Its own x and y shift it by that many pixels.
pub view Label(at: Vector, pixel: F64, children: view(), ...text) {
  <text transform="translate({at.x} {at.y}) scale({pixel})" ...>children()</text>
}

// A place on the piece, as fractions of its longer and its shorter side, from its centre.
fn place(piece: Piece, along: F64, across: F64) -> Vector {
  (x, y) = if piece.width >= piece.depth { (along, across) } else { (across, along) }
  centre_of(piece) + Vector { x: x * to_float(piece.width), y: y * to_float(piece.depth) }
}

fn lengthwise(piece: Piece, across: F64) -> Text {
  line_path([place(piece, -0.5, across), place(piece, 0.5, across)])
}

fn markings(piece: Piece) -> Text {
  (long, short) = (to_float(max(piece.width, piece.depth)), to_float(min(piece.width, piece.depth)))
  match piece.kind {
    :transformer => circles_path([-0.15, 0.15].map(it => Circle {
      at: place(piece, it * short / long, 0.0),
      radius: short / 4.0,
    }))
    :breaker | :arrester => circles_path(phases.map(it => Circle {
      at: place(piece, it, 0.0),
      radius: min(short * 0.3, long / 8.0),
    }))
    :isolator => phases
      .map(it => line_path([place(piece, it - 0.05, 0.3), place(piece, it + 0.05, -0.3)]))
      .join("")
    :busbar => phases.map(it => lengthwise(piece, it)).join("")
    :gantry =>
      line_path(List.filled_by(13, i => place(piece, F64(i) / 12.0 - 0.5, F64(i % 2) - 0.5)))
    :building | :road => lengthwise(piece, 0.0)
    :mast => ""
  }
}

pub view Road(road: Piece) {
  <path class="road" d={polygon_path(outline(road).corners())}/>
  <path class="centre-line" d={markings(road)}/>
}

pub view Equipment(finding: Finding) {
  <g class="equipment" class.exposed={not finding.is_protected()}>
    <path class="body" d={polygon_path(outline(finding.item).corners())}/>
    <path class="markings" d={markings(finding.item)}/>
    if not finding.is_protected() {
      <path class="shading" d={rectangles_path(shapes.shading(finding))}/>
    }
  </g>
}

// In metres. A mast's symbol shrinks on a large site, so that it doesn't hide its neighbours.
pub fn mast_radius(pixel: F64) -> F64 { 9.0 * min(pixel, 0.24) }

pub view Mast(mast: Piece, pixel: F64) {
  at = centre_of(mast)

  <path class="footing" d={polygon_path(outline(mast).corners())}/>
  <g transform="translate({at.x} {at.y}) scale({mast_radius(pixel) / 9.0})">
    <circle class="mast" r="9"/>
    <path class="bolt" d="M1 -6 -4 1H0L-1 6 4 -1H0Z"/>
  </g>
}

pub view ShieldWire(wire: Wire) {
  segment = segment_of(work.plan, wire)

  <path
    class="wire"
    class.ignored={work.is_ignored(wire)}
    class.selected={editing.selected_id == wire.id}
    d={line_path([segment.start, segment.end()])}
  />
}
