// The panel that describes and edits the selected piece or wire, or else the site and its section's
// line.
import icons
import ../rules/findings { Finding }
import ../rules/metres { Limits }
import ../rules/pieces { Piece, extents, heights, positions }
import ../rules/plans { Site, sides }
import ../rules/projects { Line, Spot }
import ../state/editing { put }
import ../state/modes
import ../state/stringing
import ../state/work
import ./advice { ItemAdvice, SupportAdvice }
import ./icon_button { IconButton }
import ./inputs { LengthField, NameField }
import ./wire_panels { MastPicker, WireForm }

pub view Details() {
  if editing.selected is some(piece) {
    <PieceForm key={piece.id} piece={piece}/>
    if work.finding_for(piece) is some(finding) {
      <Result finding={finding}/>
      if not finding.is_protected() { <ItemAdvice item={piece}/> }
    } else if piece.kind == :mast {
      <SupportAdvice support={:mast(piece)}/>
    }
  } else if editing.selected_wire is some(wire) {
    <WireForm key={wire.id} wire={wire}/>
    <SupportAdvice support={:wire(wire)}/>
  } else if modes.is_stringing {
    <MastPicker/>
  } else {
    <SiteForm site={work.plan.site}/>
    <LineForm line={work.project.line}/>
  }
}

view PieceForm(piece: Piece) {
  <section class="panel">
    <div class="row" style.gap="0">
      <h2>{piece.kind.label}</h2>
      <IconButton
        class="end"
        label="Duplicate"
        icon={icons.copy_icon}
        on.click={editing.duplicate(piece)}
      />
      if piece.kind != :mast {
        <IconButton label="Rotate" icon={icons.rotate_cw_square} on.click={editing.rotate(piece)}/>
      }
      <IconButton label="Delete" icon={icons.trash_2} on.click={editing.remove(piece.id)}/>
      <IconButton label="Deselect" icon={icons.x} on.click={editing.select(none)}/>
    </div>
    <div class="fields">
      <NameField label="Name" name={piece.name} on.change={put(Piece { ..piece, name: value })}/>
      if piece.kind == :road {
        <span></span>
      } else {
        <LengthField
          label="Top height"
          length={piece.height}
          limits={heights}
          on.change={put(Piece { ..piece, height: value })}
        />
      }
      <PlaceFields piece={piece}/>
      if piece.kind != :mast { <SizeFields piece={piece}/> }
    </div>
  </section>
}

view PlaceFields(piece: Piece) {
  <LengthField
    label="Centre, east"
    length={piece.x}
    limits={positions}
    on.change={put(Piece { ..piece, x: value })}
  />
  <LengthField
    label="Centre, south"
    length={piece.y}
    limits={positions}
    on.change={put(Piece { ..piece, y: value })}
  />
}

view SizeFields(piece: Piece) {
  <LengthField
    label="Size, west–east"
    length={piece.width}
    limits={extents}
    on.change={put(Piece { ..piece, width: value })}
  />
  <LengthField
    label="Size, north–south"
    length={piece.depth}
    limits={extents}
    on.change={put(Piece { ..piece, depth: value })}
  />
}

view Result(finding: Finding) {
  samples = "{finding.samples().with_commas()} top samples, taken every {work.plan.spacing} m"

  <section id="result" class="panel">
    if finding.is_protected() {
      <h2 class="success">"Protected"</h2>
      <p>"The sphere touches none of its {samples}."</p>
    } else {
      <h2 class="danger">"Exposed"</h2>
      <p>"The sphere touches {finding.exposed_samples().with_commas()} of its {samples}."</p>
    }
    if finding.is_touched_between_samples {
      <p class="warning">"But it does touch the top between them."</p>
    }
    if finding.safe_height is some(height) {
      <p>"Its whole footprint is protected up to {height} m."</p>
    } else {
      <p>"The sphere reaches the ground within its footprint."</p>
    }
  </section>
}

view SiteForm(site: Site) {
  <section class="panel">
    <h2>"Site"</h2>
    <NameField label="Site name" name={work.plan.name} on.change={editing.rename_site(value)}/>
    <div class="fields">
      <LengthField
        label="West to east"
        length={site.width}
        limits={sides}
        on.change={editing.resize_site(Site { ..site, width: value })}
      />
      <LengthField
        label="North to south"
        length={site.depth}
        limits={sides}
        on.change={editing.resize_site(Site { ..site, depth: value })}
      />
    </div>
  </section>
  <section class="panel">
    <h2>"Masts, wires and roads"</h2>
    <p class="muted">
      if work.masts.is_empty() {
        "There are no masts yet, so nothing is protected."
      } else {
        "Drag a mast on the plan, or select one to see how much taller it has to be."
      }
    </p>
    <div class="row">
      for support in work.plan.supports() key support.id() {
        <button class="small" on.click={editing.select(support.id())}>{support.name()}</button>
      }
      for road in work.plan.roads() {
        <button class="small" on.click={editing.select(road.id)}>{road.name}</button>
      }
    </div>
  </section>
}

view LineForm(line: Line) {
  <section class="panel">
    <h2>"Ends of the section"</h2>
    <div class="fields">
      <EndFields name="A" end={line.from} on.change={editing.set_line(value, line.to)}/>
      <EndFields name="B" end={line.to} on.change={editing.set_line(line.from, value)}/>
    </div>
  </section>
}

view EndFields(name: Str, end: Spot, on.change: Spot) {
  <LengthField
    label="{name}, east"
    length={end.x}
    limits={Limits { least: 0.0, most: work.plan.site.width }}
    on.change={on.change(Spot { ..end, x: value })}
  />
  <LengthField
    label="{name}, south"
    length={end.y}
    limits={Limits { least: 0.0, most: work.plan.site.depth }}
    on.change={on.change(Spot { ..end, y: value })}
  />
}
