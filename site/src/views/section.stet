// The section along the line from A to B.
import ../geometry/camera { ticks }
import ../geometry/rolling { leg }
import ../geometry/sections { Crossed }
import ../geometry/shapes { line_path, outline, polygon_path }
import ../rules/metres { to_float }
import ../rules/pieces { Piece }
import ../state/probe
import ../state/work
import ./frame { Frame }
import ./globe { Globe }
import ./section_labels { SectionLabels }
import ./section_layout as layout {
  Met, ends_of, ground_depth, is_off_line, pixel, tip_of, top_margin,
}
import ./section_readout { Readout }

fn point_probe(event: PointerEvent) { probe.move_to(layout.distance_at(event.x)) }

pub view SectionView() {
  live edge = layout.profile.map(it => pixel(it.x, it.y))

  <Frame on.resize={layout.resize(value)}>
    <svg
      id="section"
      class="drawing"
      viewBox="0 0 {layout.size.x} {layout.size.y}"
      role="img"
      aria-label="Section from A to B"
      on.pointerdown={point_probe(event)}
      on.pointermove={if not probe.is_sweeping { point_probe(event) }}
    >
      <Ground/>
      <path
        class="sheltered"
        d={polygon_path(@edge + [pixel(work.cut.length, 0.0), pixel(0.0, 0.0)])}
      />
      for road in work.plan.roads() {
        stretch = outline(road).stretch_of(work.cut) else continue
        <path class="road" d={line_path(ends_of(stretch, 0.0))}/>
      }
      for mast in layout.masts { <Pole mast={mast}/> }
      for crossing in layout.crossed key crossing.item.id { <Item crossing={crossing}/> }
      <path class="canopy" d={line_path(@edge)}/>
      for met in layout.wires { <WireMark met={met}/> }
      <Probe/>
      <SectionLabels/>
      <Scales/>
    </svg>
  </Frame>
  <Readout/>
}

live height_ticks = ticks((layout.ground - top_margin) / layout.scale, 26.0 / layout.scale)
live far_end = pixel(work.cut.length, 0.0).x

view Ground() {
  <rect class="earth" y={layout.ground} width={layout.size.x} height={ground_depth}/>
  for height in @height_ticks {
    <path class="grid" d="M{layout.left} {pixel(0.0, F64(height)).y}H{@far_end}"/>
  }
  <path class="ends" d="M{layout.left} {top_margin}V{layout.ground}H{@far_end}V{top_margin}"/>
}

// They're drawn last, so that the sphere passes behind them.
view Scales() {
  for height in @height_ticks if height > 0 {
    <text class="tick" x={layout.left - 19.0} y={pixel(0.0, F64(height)).y}>"{height} m"</text>
  }
  for distance in ticks(work.cut.length, 40.0 / layout.scale) {
    <text class="tick" x={pixel(F64(distance), 0.0).x} y={layout.ground + 13.0}>"{distance}"</text>
  }
  <text class="name" x={layout.left} y="12">"A"</text>
  <text class="name" x={@far_end} y="12">"B"</text>
}

view Pole(mast: Piece) {
  tip = tip_of(mast)

  <g class="pole" class.beyond={is_off_line(mast)}>
    <path d="M{tip.x} {tip.y}L{tip.x + 2.5} {layout.ground}h-5Z"/>
  </g>
}

// A wire is marked at the level where it's judged to be.
view WireMark(met: Met) {
  ends = ends_of(met.stretch, to_float(met.wire.level()))
  (middle, is_ignored) = (layout.middle_of(met), work.is_ignored(met.wire))

  <g class="wire-mark">
    if met.stretch.from < met.stretch.to {
      <path class="wire" class.ignored={is_ignored} d={line_path(ends)}/>
    } else {
      <circle class="wire" class.ignored={is_ignored} cx={middle.x} cy={middle.y} r="3"/>
    }
  </g>
}

view Item(crossing: Crossed) {
  (stretch, height) = (crossing.stretch, to_float(crossing.item.height))

  <g class="item" class.exposed={not crossing.is_protected}>
    <path
      class="body"
      d={polygon_path(ends_of(stretch, height) + ends_of(stretch, 0.0).reversed())}
    />
    if not crossing.exposed.is_empty() {
      <path class="struck" d={crossing.exposed.map(it => line_path(ends_of(it, height))).join("")}/>
    }
  </g>
}

// The sphere's centre is usually off the line, so the plane cuts a circle smaller than the sphere.
view Probe() {
  (foot, head) = (pixel(probe.distance, 0.0), pixel(probe.distance, probe.height))
  slice = leg(work.canopy.field.radius, work.cut.aside(probe.ball.at))

  <Globe
    at={pixel(work.cut.along(probe.ball.at), probe.ball.height)}
    radius={slice * layout.scale}
  />
  <path class="probe" d={line_path([foot, head])}/>
  <circle class="probe" cx={head.x} cy={head.y} r="3.5"/>
}
