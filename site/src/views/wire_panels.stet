// The panels that string a wire, and that describe and edit the selected one.
import icons
import ../geometry/segments { segment_of }
import ../rules/pieces { heights }
import ../rules/wires { Wire }
import ../state/editing { put_wire }
import ../state/modes
import ../state/stringing
import ../state/work
import ../wording
import ./icon_button { IconButton }
import ./inputs { LengthField, NameField }

pub view MastPicker() {
  <section id="picker" class="panel">
    <div class="row">
      <h2>"New wire"</h2>
      <IconButton
        class="end"
        label="Cancel the wire"
        icon={icons.x}
        on.click={modes.stop_stringing()}
      />
    </div>
    <p role="status">{stringing.prompt}</p>
    <div class="row">
      for mast in work.masts {
        <button
          id="pick-{mast.id}"
          class="small"
          class.primary={stringing.first == mast}
          aria-pressed={stringing.first == mast}
          on.click={stringing.pick(mast)}
        >
          {mast.name}
        </button>
      }
    </div>
  </section>
}

pub view WireForm(wire: Wire) {
  (from, to) = work.plan.ends(wire)

  <section id="wire" class="panel">
    <div class="row" style.gap="0">
      <h2>"Shield wire"</h2>
      <IconButton
        class="end"
        label="Delete"
        icon={icons.trash_2}
        on.click={editing.remove(wire.id)}
      />
      <IconButton label="Deselect" icon={icons.x} on.click={editing.select(none)}/>
    </div>
    <NameField label="Name" name={wire.name} on.change={put_wire(Wire { ..wire, name: value })}/>
    <div class="fields">
      <LengthField
        label="Fixing height"
        length={wire.height}
        limits={heights}
        on.change={put_wire(Wire { ..wire, height: value })}
      />
      <LengthField
        label="Sag"
        length={wire.sag}
        limits={heights}
        on.change={put_wire(Wire { ..wire, sag: value })}
      />
    </div>
    <p id="span">
      "Its span is "
      <b>"{segment_of(work.plan, wire).length.to_fixed(1)} m"</b>
      ", from {from.name} to {to.name}."
    </p>
    if work.is_ignored(wire) {
      <p class="alert warning">
        "{wording.ignored([wire.name], work.plan.radius)} The sphere could get beneath it."
      </p>
    } else {
      <p class="muted">"It's judged as straight and level, at {wire.level()} m."</p>
    }
    if work.taut_wires.has(wire) {
      fresh = Wire(wire.id, wire.name, from, to, work.plan.radius)
      <p class="alert warning">
        "{wording.taut([wire.name])} A new wire here would start with a sag of {fresh.sag} m."
      </p>
    }
  </section>
}
