// The site from above.
import ../geometry/camera
import ../geometry/vector { Vector }
import ../rules/plans { Site }
import ../state/work
import ./frame { Frame }
import ./symbols { Label }

pub view PlanView() {
  var size = Vector { x: 800.0, y: 500.0 }
  live lens = camera.fitted(work.plan.site, @size)
  live pixel = 1.0 / @lens.scale

  <Frame size={edit @size}>
    <svg
      id="plan"
      class="drawing"
      viewBox="0 0 {@size.x} {@size.y}"
      role="group"
      aria-label="Site plan"
    >
      <g transform="translate({@lens.origin.x} {@lens.origin.y}) scale({@lens.scale})">
        <Ground site={work.plan.site} pixel={@pixel}/>
        for road in work.plan.roads() { <symbols.Road road={road}/> }
        for finding in work.found key finding.item.id { <symbols.Equipment finding={finding}/> }
        for finding in work.found key finding.item.id {
          <symbols.EquipmentLabel finding={finding} pixel={@pixel}/>
        }
        for mast in work.masts { <symbols.Mast mast={mast} pixel={@pixel}/> }
      </g>
    </svg>
  </Frame>
}

view Ground(site: Site, pixel: F64) {
  size = camera.size_of(site)

  <rect id="site" width={size.x} height={size.y}/>
  for x in camera.ticks(size.x, 40.0 * pixel) {
    <path class="grid" d="M{x} 0V{size.y}"/>
    <Label at={Vector { x: F64(x), y: size.y }} pixel={pixel} y="12" class="tick">"{x}"</Label>
  }
  for y in camera.ticks(size.y, 40.0 * pixel) {
    <path class="grid" d="M0 {y}H{size.x}"/>
    <Label at={Vector { y: F64(y) }} pixel={pixel} x="-14" class="tick">"{y}"</Label>
  }
  <rect class="fence" width={size.x} height={size.y}/>
  <Label at={Vector { x: size.x }} pixel={pixel} x="17" y="8">"N↑"</Label>
}
