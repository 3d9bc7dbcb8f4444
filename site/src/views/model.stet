// The site in 3D, under its canopy.
import extra/gestures
import ../geometry/camera { size_of }
import ../geometry/labels { Fit }
import ../geometry/layering
import ../geometry/mesh { Knot, Mesh, shades }
import ../geometry/orbit { Eye, Orbit }
import ../geometry/segments { Segment, segment_of }
import ../geometry/shapes { Rectangle, box_around, line_path, outline, polygon_path }
import ../geometry/vector { Vector, centre_of }
import ../rules/findings { Finding }
import ../rules/metres { to_float }
import ../rules/pieces { Id, Piece }
import ../rules/wires { Wire }
import ../state/editing
import ../state/probe
import ../state/work
import ./frame { Frame }
import ./globe { Globe }

const radians_per_pixel = 0.006
const wire_steps = 16

var viewpoint = Orbit {}
var size = Vector { x: 800.0, y: 500.0 }

live site = size_of(work.plan.site)
live tallest = to_float(work.plan.pieces.map(piece => piece.height).max() else 0.0)
live eye = Eye(@viewpoint, @site, @tallest, @size)

fn turn(motion: gestures.Motion) {
  @viewpoint = @viewpoint.moved(motion.dx * radians_per_pixel, motion.dy * radians_per_pixel)
}

fn steer(event: KeyEvent) {
  turn(gestures.key(event, @size.x, @size.y) else return)
  event.prevent_default()
}

fn flat(box: Rectangle, height: F64) -> Text {
  polygon_path(box.corners().map(corner => @eye.pixel(corner, height)))
}

fn pixels(knots: [Knot]) -> List<Vector> { knots.map(knot => @eye.pixel(knot.at, knot.height)) }

fn top_of(piece: Piece) -> Rectangle {
  corners = outline(piece).corners().map(corner => @eye.pixel(corner, to_float(piece.height)))
  (one, other) = (corners[0] - corners[2], corners[1] - corners[3])
  extent = Vector { x: max(one.x.abs(), other.x.abs()), y: max(one.y.abs(), other.y.abs()) }
  box_around((corners[0] + corners[2]) / 2.0, extent)
}

live tops = work.found.map(finding => (finding.item.id, top_of(finding.item)))

live wishes = (work.exposed + work.masts).map(piece => {
  middle = box_around(top_of(piece).middle(), Vector { x: 7.0, y: 7.0 })
  labels.wish(piece.id, piece.name, "", text => {
    labels.beside(middle, text, [:north, :east, :west])
      + labels.beside(top_of(piece), text, [:north, :south])
  })
})

live placed = labels.arrange(@wishes, editing.selected_id, (id, box) => fit(id, box))

// Things overlap in 3D anyway, so a name can be in front of a top that's wide enough to show past
// it.
fn fit(id: Id, box: Rectangle) -> Fit {
  behind = @tops.filter(((other, top)) => other != id and top.overlaps(box))
  if behind.any(((_, top)) => top.size().x < 1.5 * box.size().x) { return :hiding }
  if behind.is_empty() { :clear } else { :tolerable }
}

pub view ModelView() {
  var pointers = gestures.Pointers.new()
  live far_to_near = layering.far_to_near(work.plan.pieces.filter(it => it.kind != :road), @eye)

  <Frame on.resize={@size = value}>
    <svg
      id="model"
      class="drawing"
      viewBox="0 0 {@size.x} {@size.y}"
      role="group"
      aria-label="The site in 3D"
      tabindex="0"
      on.keydown={steer(event)}
      on.pointerdown={if event.button == 0 { @pointers.press(event) }}
      on.pointermove={if @pointers.move(event) is some(motion) { turn(motion) }}
      on.pointerup={@pointers.lift(event)}
      on.pointercancel={@pointers.cancel(event)}
    >
      <path
        class="ground"
        d={flat(Rectangle { west: 0.0, north: 0.0, east: @site.x, south: @site.y }, 0.0)}
      />
      for road in work.plan.roads() { <path class="road" d={flat(outline(road), 0.0)}/> }
      <SectionLine/>
      for piece in @far_to_near {
        if piece.kind == :mast { <Pole mast={piece}/> }
        if work.finding_for(piece) is some(finding) { <Solid finding={finding}/> }
      }
      <Net/>
      for wire in work.plan.wires { <Hanging wire={wire}/> }
      <Globe
        at={@eye.pixel(probe.ball.at, probe.ball.height)}
        radius={work.canopy.field.radius * @eye.scale}
      />
      for mast in work.masts { <Tag piece={mast}/> }
      for item in work.exposed { <Tag piece={item} class="warns"/> }
    </svg>
  </Frame>
  <p class="legend">
    "The net shows roughly how low the sphere comes, and red tops are exposed. Drag or use the arrow keys to look around."
  </p>
}

view SectionLine() {
  line = Segment(@eye.pixel(work.cut.start, 0.0), @eye.pixel(work.cut.end(), 0.0))

  <path class="cut" d={shapes.path_around(line, labels.boxes(@placed))}/>
}

fn faces_viewer(cell: [Vector]) -> Bool {
  (cell[2] - cell[0]).quarter_turned().dot(cell[3] - cell[1]) > 0.0
}

view Net() {
  live net = Mesh(work.canopy, @site)

  for shade, cells in @net.facets key shade {
    <path
      class="facets"
      fill-opacity={0.03 + 0.3 * F64(shade) / F64(shades)}
      d={
        cells
          .map(cell => pixels(cell))
          .filter(it => faces_viewer(it))
          .map(it => polygon_path(it))
          .join("")
      }
    />
  }
  <path class="threads" d={@net.threads.map(thread => line_path(pixels(thread))).join("")}/>
}

view Solid(finding: Finding) {
  item = finding.item
  (corners, height) = (outline(item).corners(), to_float(item.height))

  <g class="solid" class.selected={editing.selected_id == item.id}>
    for i, corner in corners key i {
      next = corners[(i + 1) % corners.size]
      post = [@eye.pixel(corner, 0.0), @eye.pixel(corner, height)]
      if item.kind is :busbar | :gantry {
        <path d={line_path(post)}/>
      } else if @eye.pixel(next, 0.0).x < post[0].x {
        // Corners go clockwise, so a wall faces the viewer if it runs to the left.
        <path
          class="wall"
          d={polygon_path([post[0], post[1], @eye.pixel(next, height), @eye.pixel(next, 0.0)])}
        />
      }
    }
    <path class="top" d={flat(outline(item), height)}/>
    if not finding.is_protected() {
      <path class="shading" d={shapes.shading(finding).map(box => flat(box, height)).join("")}/>
    }
  </g>
}

view Pole(mast: Piece) {
  (foot, tip) =
    (@eye.pixel(centre_of(mast), 0.0), @eye.pixel(centre_of(mast), to_float(mast.height)))

  <g class="pole" class.selected={editing.selected_id == mast.id}>
    <path d={polygon_path([tip, foot + Vector { x: 2.5 }, foot - Vector { x: 2.5 }])}/>
    <circle cx={tip.x} cy={tip.y} r="3"/>
  </g>
}

// A wire is drawn as it hangs, so the net only meets it in the middle.
view Hanging(wire: Wire) {
  segment = segment_of(work.plan, wire)
  points = List.filled_by(wire_steps + 1, i => {
    share = F64(i) / F64(wire_steps)
    droop = to_float(wire.sag) * 4.0 * share * (1.0 - share)
    @eye.pixel(segment.at(segment.length * share), to_float(wire.height) - droop)
  })

  <path
    class="wire"
    class.ignored={work.is_ignored(wire)}
    class.selected={editing.selected_id == wire.id}
    d={line_path(points)}
  />
}

view Tag(piece: Piece, ...text) {
  at = (@placed.get(piece.id) else return).box.middle()
  <text x={at.x} y={at.y} ...>{piece.name}</text>
}
