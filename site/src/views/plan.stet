// The site from above.
import icons
import ../geometry/camera
import ../geometry/shapes { line_path, outline, path_around, polygon_path }
import ../geometry/vector { Vector, centre_of }
import ../rules/plans { Site }
import ../state/dragging
import ../state/editing
import ../state/keyboard
import ../state/modes
import ../state/plan_pointer
import ../state/probe
import ../state/stringing
import ../state/work
import ../wording
import ./frame { Frame }
import ./globe { Globe }
import ./icon_button { IconButton }
import ./plan_labels { PlanLabels }
import ./symbols { Label, handle_radius, north_arrow }
import ./zone { Legend, Zone }

pub view PlanView() {
  live size = plan_pointer.frame
  live lens = plan_pointer.lens
  live pixel = 1.0 / @lens.scale

  <Frame on.resize={plan_pointer.resize(value)}>
    <svg
      id="plan"
      class="drawing"
      class.ruling={modes.is_pointing}
      viewBox="0 0 {@size.x} {@size.y}"
      role="group"
      aria-label="Site plan"
      tabindex="0"
      on.keydown={keyboard.press_on_plan(event)}
      on.pointerdown={plan_pointer.press(event)}
      on.pointermove={plan_pointer.move(event)}
      on.pointerup={plan_pointer.lift(event)}
      on.pointercancel={plan_pointer.cancel(event)}
      on.wheel={plan_pointer.turn_wheel(event)}
    >
      <g transform="translate({@lens.origin.x} {@lens.origin.y}) scale({@lens.scale})">
        <Ground site={work.plan.site} pixel={@pixel}/>
        <Pieces pixel={@pixel}/>
        <SphereOverhead pixel={@pixel}/>
        <PlanLabels/>
        <Selection pixel={@pixel}/>
        <Scales site={work.plan.site} pixel={@pixel}/>
      </g>
    </svg>
    if modes.is_ruling { <p class="prompt">"Drag across the plan, from A to B."</p> }
    if modes.is_stringing { <p class="prompt">{stringing.prompt}</p> }
  </Frame>
  <Legend>
    <div class="zoom">
      <IconButton label="Zoom in" icon={icons.plus} on.click={plan_pointer.zoom(1.5)}/>
      <IconButton label="Zoom out" icon={icons.minus} on.click={plan_pointer.zoom(1.0 / 1.5)}/>
      <IconButton
        label="Show the whole site"
        icon={icons.maximize}
        on.click={plan_pointer.show_all()}
      />
    </div>
  </Legend>
}

view Pieces(pixel: F64) {
  // Taller equipment is drawn later, as it would be seen from above.
  live by_height = work.found.sorted_by(finding => finding.item.height)

  <g class="pieces">
    for road in work.plan.roads() { <symbols.Road road={road}/> }
    <Zone/>
    for finding in @by_height key finding.item.id { <symbols.Equipment finding={finding}/> }
    for wire in work.plan.wires { <symbols.ShieldWire wire={wire}/> }
    <SectionLine pixel={pixel}/>
    for mast in work.masts { <symbols.Mast mast={mast} pixel={pixel}/> }
  </g>
}

view SectionLine(pixel: F64) {
  <path class="cut" d={path_around(work.cut, plan_labels.taken_up)}/>
  <Handle name="A" at={work.cut.start} pixel={pixel}/>
  <Handle name="B" at={work.cut.end()} pixel={pixel}/>
}

view Handle(name: Str, at: Vector, pixel: F64) {
  <circle class="handle" cx={at.x} cy={at.y} r={handle_radius * pixel}/>
  <Label at={at} pixel={pixel} class="handle-name">{name}</Label>
}

view SphereOverhead(pixel: F64) {
  contacts = work.canopy.masts_touching(probe.ball).map(mast => mast.at)
    + work.canopy.wires_touching(probe.ball).map(wire => wire.segment.nearest_to(probe.ball.at))
  spokes = contacts.map(at => line_path([probe.ball.at, at]))

  <g class="overhead">
    <Globe at={probe.ball.at} radius={work.canopy.field.radius}/>
    <path d={spokes.join("")}/>
  </g>
  <circle class="probe" cx={probe.place.x} cy={probe.place.y} r={4.0 * pixel}/>
}

view Selection(pixel: F64) {
  if (editing.selected else stringing.first) is some(piece) {
    <path
      class="selection"
      d={polygon_path(
        outline(piece).grown(if piece.kind == :mast { 6.0 * pixel } else { 3.0 * pixel }).corners()
      )}
    />
  }
  if dragging.refused is some(piece) and work.plan.objection(piece) is some(refusal) {
    <path class="refused" d={polygon_path(outline(piece).corners())}/>
    <Label
      at={centre_of(piece)}
      pixel={pixel}
      y={if piece.y * 2 < work.plan.site.depth { 28 } else { -28 }}
      class="objection"
    >
      {wording.explain(refusal)}
    </Label>
  }
}

view Ground(site: Site, pixel: F64) {
  size = camera.size_of(site)

  <rect id="site" width={size.x} height={size.y}/>
  for x in camera.ticks(size.x, 40.0 * pixel) { <path class="grid" d="M{x} 0V{size.y}"/> }
  for y in camera.ticks(size.y, 40.0 * pixel) { <path class="grid" d="M0 {y}H{size.x}"/> }
  <rect class="fence" width={size.x} height={size.y}/>
  <Label at={Vector { x: size.x }} pixel={pixel} x={north_arrow.x} y={north_arrow.y}>"N↑"</Label>
}

// They're drawn last, and far enough out to clear an end of the section that's on the fence.
view Scales(site: Site, pixel: F64) {
  size = camera.size_of(site)

  for x in camera.ticks(size.x, 40.0 * pixel) {
    <Label at={Vector { x: F64(x), y: size.y }} pixel={pixel} y="17" class="tick">"{x}"</Label>
  }
  for y in camera.ticks(size.y, 40.0 * pixel) {
    <Label at={Vector { y: F64(y) }} pixel={pixel} x="-21" class="tick">"{y}"</Label>
  }
}
