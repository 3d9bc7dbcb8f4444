// The section along the line from A to B. It's drawn in pixels, at one scale for both directions.
import ../geometry/camera { ticks }
import ../geometry/labels { Fit, Wish }
import ../geometry/rolling { leg }
import ../geometry/sections { Crossed }
import ../geometry/segments { Stretch, segment_of }
import ../geometry/shapes { Rectangle, box_around, line_path, outline, polygon_path }
import ../geometry/vector { Vector, centre_of }
import ../rules/metres { to_float }
import ../rules/pieces { Id, Piece }
import ../rules/wires { Wire }
import ../state/editing
import ../state/probe
import ../state/work
import ../wording { listed }
import ./frame { Frame }
import ./globe { Globe }

const side_margin = 38.0
const top_margin = 22.0
const ground_depth = 24.0

// Masts up to this many metres from the line are drawn, faintly if the line misses their footings.
const view_depth = 15.0

var size = Vector { x: 800.0, y: 220.0 }

live crossed = work.crossed.sorted_by(it => -it.item.height)
live profile = sections.profile(work.cut, work.canopy)

live masts = work.masts.filter(mast => {
  aside(mast) <= view_depth and -1.0 <= work.cut.along(centre_of(mast)) <= work.cut.length + 1.0
})

data Met { key id: Id, wire: Wire, stretch: Stretch }

live wires = work.plan.wires.filter_map(wire => Met {
  id: wire.id,
  wire,
  stretch: try sections.meeting(work.cut, segment_of(work.plan, wire)),
})

live heights = @profile.map(it => it.y)
  + @masts.map(it => to_float(it.height))
  + @wires.map(it => to_float(it.wire.level()))
  + @crossed.map(it => to_float(it.item.height))

live tallest = max(10.0, @heights.max() else 0.0)
live ground = @size.y - ground_depth

live scale =
  max(0.1, min((@size.x - 2.0 * side_margin) / work.cut.length, (@ground - top_margin) / @tallest))

live left = (@size.x - work.cut.length * @scale) / 2.0

fn pixel(distance: F64, height: F64) -> Vector {
  Vector { x: @left + distance * @scale, y: @ground - height * @scale }
}

fn level(stretch: Stretch, height: F64) -> List<Vector> {
  [pixel(stretch.from, height), pixel(stretch.to, height)]
}

fn body_of(crossing: Crossed) -> Rectangle {
  corner = pixel(crossing.stretch.from, to_float(crossing.item.height))
  Rectangle {
    west: corner.x,
    north: corner.y,
    east: pixel(crossing.stretch.to, 0.0).x,
    south: @ground,
  }
}

// The scales are to the left of these bounds and below them.
live bounds = Rectangle { west: @left - 2.0, north: 0.0, east: @size.x, south: @ground }

live end_names = [0.0, work.cut.length].map(it => {
  box_around(Vector { x: pixel(it, 0.0).x, y: 12.0 }, labels.size_of("A"))
})

live wishes = @wires.map(it => wish_for_wire(it))
  + @crossed.sorted_by(it => it.is_protected).map(it => wish_for_item(it))
  + @masts.sorted_by(it => aside(it)).map(it => wish_for_mast(it))

live placed = labels.arrange(@wishes, editing.selected_id, (id, box) => fit(id, box))

// A label can be written on its own item if that has room, even in front of another.
fn fit(id: Id, box: Rectangle) -> Fit {
  if not @bounds.holds(box) or @end_names.any(it => it.overlaps(box)) { return :barred }
  if @wires.any(it => box_around(middle_of(it), Vector { x: 6.0, y: 6.0 }).overlaps(box)) {
    return :hiding
  }

  if @crossed.any(it => it.item.id == id and body_of(it).grown(3.0).holds(box)) { return :clear }
  if @crossed.any(it => body_of(it).overlaps(box)) { :hiding } else { :clear }
}

fn near(at: Vector, text: Vector) -> List<Rectangle> {
  labels.beside(box_around(at, Vector { x: 4.0, y: 1.0 }), text, [:north, :east, :west])
}

fn middle_of(met: Met) -> Vector {
  pixel((met.stretch.from + met.stretch.to) / 2.0, to_float(met.wire.level()))
}

fn wish_for_wire(met: Met) -> Wish {
  labels.wish(met.id, met.wire.name, "", text => near(middle_of(met) - Vector { y: 1.0 }, text))
}

fn wish_for_item(crossing: Crossed) -> Wish {
  body = body_of(crossing)
  inside = Vector { x: body.middle().x, y: min(body.north + 12.0, @ground - 7.0) }
  labels.wish(crossing.item.id, crossing.item.name, "", text => {
    [box_around(inside, text)] + labels.beside(body.grown(1.0), text, [:north, :east, :west])
  })
}

fn wish_for_mast(mast: Piece) -> Wish {
  labels.wish(mast.id, mast.name, offset_of(mast), text => near(tip_of(mast), text))
}

fn aside(mast: Piece) -> F64 { work.cut.aside(centre_of(mast)).abs() }

fn offset_of(mast: Piece) -> Text {
  if aside(mast) > 1.0 { " ({aside(mast).to_fixed(0)} m off the line)" } else { "" }
}

fn tip_of(mast: Piece) -> Vector {
  pixel(work.cut.along(centre_of(mast)), to_float(mast.height))
}

fn point_probe(event: PointerEvent) { probe.move_to((event.x - @left) / @scale) }

pub view SectionView() {
  live edge = @profile.map(it => pixel(it.x, it.y))

  <Frame on.resize={@size = value}>
    <svg
      id="section"
      class="drawing"
      viewBox="0 0 {@size.x} {@size.y}"
      role="img"
      aria-label="Section from A to B"
      on.pointerdown={point_probe(event)}
      on.pointermove={if not probe.is_sweeping { point_probe(event) }}
    >
      <Ground/>
      <path
        class="sheltered"
        d={polygon_path(@edge + [pixel(work.cut.length, 0.0), pixel(0.0, 0.0)])}
      />
      for road in work.plan.roads() {
        stretch = outline(road).stretch_of(work.cut) else continue
        <path class="road" d={line_path(level(stretch, 0.0))}/>
      }
      for mast in @masts { <Pole mast={mast}/> }
      for crossing in @crossed key crossing.item.id { <Item crossing={crossing}/> }
      <path class="canopy" d={line_path(@edge)}/>
      for met in @wires { <WireMark wire={met.wire} stretch={met.stretch}/> }
      <Probe/>
      <Labels/>
      <Scales/>
    </svg>
  </Frame>
  <Readout/>
}

live height_ticks = ticks((@ground - top_margin) / @scale, 26.0 / @scale)
live far_end = pixel(work.cut.length, 0.0).x

view Ground() {
  <rect class="earth" y={@ground} width={@size.x} height={ground_depth}/>
  for height in @height_ticks {
    <path class="grid" d="M{@left} {pixel(0.0, F64(height)).y}H{@far_end}"/>
  }
  <path class="ends" d="M{@left} {top_margin}V{@ground}H{@far_end}V{top_margin}"/>
}

// They're drawn last, so that the sphere passes behind them.
view Scales() {
  for height in @height_ticks if height > 0 {
    <text class="tick" x={@left - 19.0} y={pixel(0.0, F64(height)).y}>"{height} m"</text>
  }
  for distance in ticks(work.cut.length, 40.0 / @scale) {
    <text class="tick" x={pixel(F64(distance), 0.0).x} y={@ground + 13.0}>"{distance}"</text>
  }
  <text class="name" x={@left} y="12">"A"</text>
  <text class="name" x={@far_end} y="12">"B"</text>
}

view Labels() {
  <g class="labels">
    for mast in @masts {
      <Caption
        id={mast.id}
        name={mast.name}
        detail={offset_of(mast)}
        class="pole"
        class.beyond={aside(mast) > 1.0}
      />
    }
    for crossing in @crossed key crossing.item.id {
      <Caption
        id={crossing.item.id}
        name={crossing.item.name}
        class="item"
        class.exposed={not crossing.is_protected}
      />
    }
    for met in @wires {
      <Caption id={met.id} name={met.wire.name} class="wire-mark"/>
    }
  </g>
}

view Caption(id: Id, name: Str, detail: Str = "", ...g) {
  place = @placed.get(id) else return

  <g ...>
    <text x={place.box.middle().x} y={place.box.middle().y}>
      <tspan class="name">{name}</tspan>
      if not place.is_brief { {detail} }
    </text>
  </g>
}

view Pole(mast: Piece) {
  tip = tip_of(mast)

  <g class="pole" class.beyond={aside(mast) > 1.0}>
    <path d="M{tip.x} {tip.y}L{tip.x + 2.5} {@ground}h-5Z"/>
  </g>
}

// A wire is marked at the level where it's judged to be.
view WireMark(wire: Wire, stretch: Stretch) {
  ends = level(stretch, to_float(wire.level()))
  middle = (ends[0] + ends[1]) / 2.0

  <g class="wire-mark">
    if stretch.from < stretch.to {
      <path
        class="wire"
        class.ignored={not wire.counts_under(work.plan.radius)}
        d={line_path(ends)}
      />
    } else {
      <circle
        class="wire"
        class.ignored={not wire.counts_under(work.plan.radius)}
        cx={middle.x}
        cy={middle.y}
        r="3"
      />
    }
  </g>
}

view Item(crossing: Crossed) {
  (stretch, height) = (crossing.stretch, to_float(crossing.item.height))

  <g class="item" class.exposed={not crossing.is_protected}>
    <path class="body" d={polygon_path(level(stretch, height) + level(stretch, 0.0).reversed())}/>
    if not crossing.exposed.is_empty() {
      <path class="struck" d={crossing.exposed.map(it => line_path(level(it, height))).join("")}/>
    }
  </g>
}

// The sphere's centre is usually off the line, so the plane cuts a circle smaller than the sphere.
view Probe() {
  (foot, head) = (pixel(probe.distance, 0.0), pixel(probe.distance, probe.height))
  slice = leg(work.canopy.field.radius, work.cut.aside(probe.ball.at))

  <Globe at={pixel(work.cut.along(probe.ball.at), probe.ball.height)} radius={slice * @scale}/>
  <path class="probe" d={line_path([foot, head])}/>
  <circle class="probe" cx={head.x} cy={head.y} r="3.5"/>
}

view Readout() {
  // The sphere sags little between wires, so a tenth of a metre would hide what decides a verdict.
  places = if probe.wires.is_empty() { 1 } else { 2 }

  <div class="legend">
    <input
      type="range"
      aria-label="Distance along the section"
      min="0"
      max={work.cut.length}
      step="0.5"
      value={probe.distance}
      on.input={probe.move_to(value)}
    />
    <span id="readout">
      "At {probe.distance.to_fixed(1)} m the sphere comes down to "
      <b>"{probe.height.to_fixed(places)} m"</b>
      ", resting on {listed(probe.supports)}."
    </span>
  </div>
}
