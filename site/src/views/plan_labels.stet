// The names on the plan. They're laid out in pixels from the site's north-west corner, so that
// panning doesn't move them about.
import ../geometry/camera
import ../geometry/labels { Fit, Side, Wish }
import ../geometry/segments { Segment, segment_of }
import ../geometry/shapes { Rectangle, box_around, outline }
import ../geometry/vector { Vector, centre_of }
import ../rules/pieces { Id, Piece }
import ../rules/wires { Wire }
import ../state/editing
import ../state/plan_pointer
import ../state/work
import ./symbols { Label, handle_radius, mast_radius, north_arrow }

// An item that's this many pixels each way can have a label on it, if there's no other place.
const roomy = 150.0

// In pixels a metre. A height adds about 35 pixels to a label, and at this scale that's nearly 8 m
// of the site, which is longer than a breaker. On a smaller drawing, a label has just its name.
const least_scale_for_heights = 1.0 / 0.22

live scale = plan_pointer.lens.scale
live site = camera.size_of(work.plan.site) * @scale
live bodies = work.plan.pieces.filter(it => it.kind != :road).map(it => body_of(it))

live lines = work.plan.wires
  .map(wire => segment_of(work.plan, wire))
  .map(it => Segment(it.start * @scale, it.end() * @scale))

// The scales are beyond the west and south fences.
live bounds = Rectangle {
  west: -handle_radius,
  north: -camera.margin,
  east: @site.x + camera.margin,
  south: @site.y + handle_radius,
}

live fixtures = [
  work.cut.start * @scale,
  work.cut.end() * @scale,
  Vector { x: @site.x } + north_arrow,
].map(at => box_around(at, Vector { x: 2.0, y: 2.0 } * handle_radius))

// What's wrong is named first.
live wishes = work.ignored_wires.map(it => wish_for_wire(it))
  + (work.exposed + work.masts).map(it => wish_for(it))
  + work.plan.counted_wires().map(it => wish_for_wire(it))
  + work.found.filter(it => it.is_protected()).map(it => wish_for(it.item))

live placed = labels.arrange(@wishes, editing.selected_id, (_, box) => fit(box))

// Where the labels are on the site, in metres.
pub live taken_up = labels.boxes(@placed).map(box => box.grown(1.0).scaled(1.0 / @scale))

fn body_of(piece: Piece) -> Rectangle {
  if piece.kind != :mast { return outline(piece).scaled(@scale) }
  box_around(
    centre_of(piece) * @scale,
    Vector { x: 2.0, y: 2.0 } * max(mast_radius(1.0 / @scale), 1.0) * @scale,
  )
}

fn fit(box: Rectangle) -> Fit {
  if not @bounds.holds(box) or @fixtures.any(it => it.overlaps(box)) { return :barred }
  under = @bodies.filter(body => body.overlaps(box))
  if under.any(body => min(body.size().x, body.size().y) < roomy) { return :hiding }
  if under.is_empty() and @lines.all(line => box.stretch_of(line) is none) {
    :clear
  } else {
    :tolerable
  }
}

fn height_of(piece: Piece) -> Text {
  if @scale > least_scale_for_heights { " {piece.height} m" } else { "" }
}

fn warning_for(wire: Wire) -> Text {
  if work.is_ignored(wire) { " counts for nothing" } else { "" }
}

// The label goes beside a slim item, since bays are tightly packed from north to south.
fn wish_for(piece: Piece) -> Wish {
  sides: List<Side> = if piece.kind == :mast {
    [:north, :south, :east, :west]
  } else if piece.depth < 6.0 and piece.width < 15.0 {
    [:east, :west, :south, :north]
  } else {
    [:south, :north, :east, :west]
  }

  body = body_of(piece)
  labels.wish(piece.id, piece.name, height_of(piece), size => {
    labels.beside(body, size, sides) + [box_around(body.middle(), size)]
  })
}

fn wish_for_wire(wire: Wire) -> Wish {
  segment = segment_of(work.plan, wire)
  labels.wish(wire.id, wire.name, warning_for(wire), size => {
    labels.alongside(segment.start * @scale, segment.end() * @scale, size)
  })
}

pub view PlanLabels() {
  <g class="labels">
    for finding in work.found key finding.item.id {
      item = finding.item
      <Caption
        id={item.id}
        name={item.name}
        detail={height_of(item)}
        class.warns={not finding.is_protected()}
      />
    }
    for mast in work.masts {
      <Caption id={mast.id} name={mast.name} detail={height_of(mast)}/>
    }
    for wire in work.plan.wires {
      <Caption
        id={wire.id}
        name={wire.name}
        detail={warning_for(wire)}
        class.ignored={work.is_ignored(wire)}
      />
    }
  </g>
}

view Caption(id: Id, name: Str, detail: Str, ...text) {
  place = @placed.get(id) else return

  <Label at={place.box.middle() / @scale} pixel={1.0 / @scale} ...>
    <tspan class="name">{name}</tspan>
    if not place.is_brief and not detail.is_empty() { <tspan class="detail">{detail}</tspan> }
  </Label>
}
