// How each piece looks from above. Lengths are in metres, and `pixel` is the length of one pixel.
import ../geometry/cables { Cable }
import ../geometry/canopy { Circle }
import ../geometry/shapes { circles_path, line_path, outline, polygon_path, rectangles_path }
import ../geometry/vector { Vector, centre_of }
import ../rules/findings { Finding }
import ../rules/metres { to_float }
import ../rules/pieces { Piece }
import ../rules/wires { Wire }
import ../state/editing
import ../state/work

const phases = [-0.33, 0.0, 0.33]

// Text that stays the same size at any zoom. Its own x and y shift it by that many pixels.
pub view Label(at: Vector, pixel: F64, children: view(), ...text) {
  <text transform="translate({at.x} {at.y}) scale({pixel})" ...>children()</text>
}

// A place on the piece, as fractions of its longer and its shorter side, from its centre.
fn place(piece: Piece, along: F64, across: F64) -> Vector {
  (x, y) = if piece.width >= piece.depth { (along, across) } else { (across, along) }
  centre_of(piece) + Vector { x: x * to_float(piece.width), y: y * to_float(piece.depth) }
}

fn lengthwise(piece: Piece, across: F64) -> Text {
  line_path([place(piece, -0.5, across), place(piece, 0.5, across)])
}

fn markings(piece: Piece) -> Text {
  (long, short) = (to_float(max(piece.width, piece.depth)), to_float(min(piece.width, piece.depth)))
  match piece.kind {
    :transformer => circles_path([-0.15, 0.15].map(it => Circle {
      at: place(piece, it * short / long, 0.0),
      radius: short / 4.0,
    }))
    :breaker | :arrester => circles_path(phases.map(it => Circle {
      at: place(piece, it, 0.0),
      radius: min(short * 0.3, long / 8.0),
    }))
    :isolator => phases
      .map(it => line_path([place(piece, it - 0.05, 0.3), place(piece, it + 0.05, -0.3)]))
      .join("")
    :busbar => phases.map(it => lengthwise(piece, it)).join("")
    :gantry =>
      line_path(List.filled_by(13, i => place(piece, F64(i) / 12.0 - 0.5, F64(i % 2) - 0.5)))
    :building | :road => lengthwise(piece, 0.0)
    :mast => ""
  }
}

pub view Road(road: Piece) {
  <path class="road" d={polygon_path(outline(road).corners())}/>
  <path class="centre-line" d={markings(road)}/>
}

pub view Equipment(finding: Finding) {
  <g class="equipment" class.exposed={not finding.is_protected()}>
    <path class="body" d={polygon_path(outline(finding.item).corners())}/>
    <path class="markings" d={markings(finding.item)}/>
    if not finding.is_protected() {
      <path class="shading" d={rectangles_path(shapes.shading(finding))}/>
    }
  </g>
}

// The label goes beside a slim item, since bays are tightly packed from north to south.
pub view EquipmentLabel(finding: Finding, pixel: F64) {
  item = finding.item
  (box, centre) = (outline(item), centre_of(item))
  is_beside = item.depth < 6.0 and item.width < 15.0

  <Label
    at={
      if is_beside {
        Vector { x: box.east, y: centre.y }
      } else {
        Vector { x: centre.x, y: box.south }
      }
    }
    pixel={pixel}
    x={if is_beside { 5 } else { 0 }}
    y={if is_beside { 0 } else { 10 }}
    class.beside={is_beside}
    class.warns={not finding.is_protected()}
  >
    <Caption piece={item} pixel={pixel}/>
  </Label>
}

pub view Mast(mast: Piece, pixel: F64) {
  at = centre_of(mast)

  <path class="footing" d={polygon_path(outline(mast).corners())}/>
  <g transform="translate({at.x} {at.y}) scale({min(pixel, 0.24)})">
    <circle class="mast" r="9"/>
    <path class="bolt" d="M1 -6 -4 1H0L-1 6 4 -1H0Z"/>
  </g>
  <Label at={at} pixel={pixel} y={-max(18.0, 1.0 / pixel + 14.0)}>
    <Caption piece={mast} pixel={pixel}/>
  </Label>
}

pub view ShieldWire(wire: Wire, pixel: F64) {
  (cable, counts) = (Cable(work.plan, wire), wire.counts_under(work.plan.radius))

  <path
    class="wire"
    class.ignored={not counts}
    class.selected={editing.selected_id == wire.id}
    d={line_path([cable.start, cable.end()])}
  />
  <Label
    at={cable.at(cable.length / 2.0)}
    pixel={pixel}
    y="-10"
    class="wire-name"
    class.ignored={not counts}
  >
    <tspan class="name">{wire.name}</tspan>
    if not counts { " counts for nothing" }
  </Label>
}

// The height is left out when the drawing is too small to have room for it.
view Caption(piece: Piece, pixel: F64) {
  <tspan class="name">{piece.name}</tspan>
  if pixel < 0.22 { <tspan class="height">" {piece.height} m"</tspan> }
}
