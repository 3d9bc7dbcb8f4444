// The section along the line from A to B. It's drawn in pixels, at one scale for both directions.
import ../geometry/cables { Cable }
import ../geometry/camera { ticks }
import ../geometry/rolling { Mast, leg }
import ../geometry/sections { Crossed, Stretch }
import ../geometry/shapes { line_path, outline, polygon_path }
import ../geometry/vector { Vector }
import ../rules/metres { to_float }
import ../rules/pieces { Id }
import ../rules/wires { Wire }
import ../state/probe
import ../state/work
import ../wording { listed }
import ./frame { Frame }
import ./globe { Globe }

const side_margin = 36.0
const top_margin = 22.0
const ground_depth = 24.0

// Masts up to this many metres from the line are drawn, faintly if the line misses their footings.
const view_depth = 15.0

var size = Vector { x: 800.0, y: 220.0 }

live crossed = work.crossed.sorted_by(it => -it.item.height)
live profile = work.cut.profile(work.cover)

live masts = work.cover.field.masts.filter(mast => {
  work.cut.aside(mast.at) <= view_depth and -1.0 <= work.cut.along(mast.at) <= work.cut.length + 1.0
})

data Met { key id: Id, wire: Wire, stretch: Stretch }

live wires = work.plan.wires.filter_map(wire => Met {
  id: wire.id,
  wire,
  stretch: try work.cut.meeting(Cable(work.plan, wire)),
})

live heights = @profile.map(it => it.y)
  + @masts.map(it => it.height)
  + @wires.map(it => to_float(it.wire.level()))
  + @crossed.map(it => to_float(it.item.height))

live tallest = max(10.0, @heights.max() else 0.0)
live ground = @size.y - ground_depth

live scale =
  max(0.1, min((@size.x - 2.0 * side_margin) / work.cut.length, (@ground - top_margin) / @tallest))

live left = (@size.x - work.cut.length * @scale) / 2.0

fn pixel(distance: F64, height: F64) -> Vector {
  Vector { x: @left + distance * @scale, y: @ground - height * @scale }
}

fn level(stretch: Stretch, height: F64) -> List<Vector> {
  [pixel(stretch.from, height), pixel(stretch.to, height)]
}

fn point_probe(event: PointerEvent) { probe.move_to((event.x - @left) / @scale) }

pub view SectionView() {
  live edge = @profile.map(it => pixel(it.x, it.y))

  <Frame on.resize={@size = value}>
    <svg
      id="section"
      class="drawing"
      viewBox="0 0 {@size.x} {@size.y}"
      role="img"
      aria-label="Section from A to B"
      on.pointerdown={point_probe(event)}
      on.pointermove={if not probe.is_sweeping { point_probe(event) }}
    >
      <Scales/>
      <path
        class="sheltered"
        d={polygon_path(@edge + [pixel(work.cut.length, 0.0), pixel(0.0, 0.0)])}
      />
      for road in work.plan.roads() {
        stretch = work.cut.through(outline(road)) else continue
        <path class="road" d={line_path(level(stretch, 0.0))}/>
      }
      for i, mast in @masts key i { <Pole mast={mast}/> }
      for crossing in @crossed key crossing.item.id { <Item crossing={crossing}/> }
      <path class="canopy" d={line_path(@edge)}/>
      for met in @wires { <WireMark wire={met.wire} stretch={met.stretch}/> }
      <Probe/>
    </svg>
  </Frame>
  <Readout/>
}

view Scales() {
  right = pixel(work.cut.length, 0.0).x

  <rect class="earth" y={@ground} width={@size.x} height={ground_depth}/>
  for height in ticks((@ground - top_margin) / @scale, 26.0 / @scale) {
    y = pixel(0.0, F64(height)).y
    <path class="grid" d="M{@left} {y}H{right}"/>
    if height > 0 {
      <text class="tick" x={@left - 18.0} y={y}>"{height} m"</text>
    }
  }
  for distance in ticks(work.cut.length, 40.0 / @scale) {
    <text class="tick" x={pixel(F64(distance), 0.0).x} y={@ground + 13.0}>"{distance}"</text>
  }
  <path class="ends" d="M{@left} {top_margin}V{@ground}H{right}V{top_margin}"/>
  <text class="name" x={@left} y="12">"A"</text>
  <text class="name" x={right} y="12">"B"</text>
}

view Pole(mast: Mast) {
  (distance, aside) = (work.cut.along(mast.at), work.cut.aside(mast.at))
  tip = pixel(distance, mast.height)

  <g class="pole" class.beyond={aside > 1.0}>
    <path d="M{tip.x} {tip.y}L{tip.x + 2.5} {@ground}h-5Z"/>
    <text x={tip.x} y={tip.y - 9.0}>
      <tspan class="name">{mast.name}</tspan>
      if aside > 1.0 { " ({aside.to_fixed(0)} m off the line)" }
    </text>
  </g>
}

// A wire is marked at the level where it's judged to be.
view WireMark(wire: Wire, stretch: Stretch) {
  ends = level(stretch, to_float(wire.level()))
  middle = (ends[0] + ends[1]) / 2.0

  <g class="wire-mark">
    if stretch.from < stretch.to {
      <path
        class="wire"
        class.ignored={not wire.counts_under(work.plan.radius)}
        d={line_path(ends)}
      />
    } else {
      <circle
        class="wire"
        class.ignored={not wire.counts_under(work.plan.radius)}
        cx={middle.x}
        cy={middle.y}
        r="3"
      />
    }
    <text class="name" x={middle.x} y={middle.y - 11.0}>{wire.name}</text>
  </g>
}

view Item(crossing: Crossed) {
  (stretch, height) = (crossing.stretch, to_float(crossing.item.height))
  label = pixel((stretch.from + stretch.to) / 2.0, height)

  <g class="item" class.exposed={not crossing.is_protected}>
    <path class="body" d={polygon_path(level(stretch, height) + level(stretch, 0.0).reversed())}/>
    if not crossing.exposed.is_empty() {
      <path class="struck" d={crossing.exposed.map(it => line_path(level(it, height))).join("")}/>
    }
    <text class="name" x={label.x} y={min(label.y + 12.0, @ground - 7.0)}>
      {crossing.item.name}
    </text>
  </g>
}

// The sphere's centre is usually off the line, so the plane cuts a circle smaller than the sphere.
view Probe() {
  (foot, head) = (pixel(probe.distance, 0.0), pixel(probe.distance, probe.height))
  slice = leg(work.cover.field.radius, work.cut.aside(probe.ball.at))

  <Globe at={pixel(work.cut.along(probe.ball.at), probe.ball.height)} radius={slice * @scale}/>
  <path class="probe" d={line_path([foot, head])}/>
  <circle class="probe" cx={head.x} cy={head.y} r="3.5"/>
}

view Readout() {
  // The sphere sags little between wires, so a tenth of a metre would hide what decides a verdict.
  places = if probe.wires.is_empty() { 1 } else { 2 }

  <div class="legend">
    <input
      type="range"
      aria-label="Distance along the section"
      min="0"
      max={work.cut.length}
      step="0.5"
      value={probe.distance}
      on.input={probe.move_to(value)}
    />
    <span id="readout">
      "At {probe.distance.to_fixed(1)} m the sphere comes down to "
      <b>"{probe.height.to_fixed(places)} m"</b>
      ", resting on {listed(probe.supports)}."
    </span>
  </div>
}
