// The controls above the section.
import icons { Icon }
import ../rules/projects { Line, Project, Spot }
import ../state/dragging
import ../state/editing
import ../state/modes
import ../state/probe
import ../state/work
import ./icon_button { IconButton }

live roll_label = if probe.is_sweeping { "Stop rolling" } else { "Roll the sphere" }
live subject = editing.selected?.name else "the middle"

live pivot =
  editing.selected.map(it => Spot { x: it.x, y: it.y }) else projects.middle(work.plan.site)

fn move_line(line: Line) { work.save(Project(work.plan, line)) }

pub view SectionBar() {
  <div class="bar">
    <h2>
      "Section A–B "
      <small id="section-length" class="muted">"{work.cut.length.to_fixed(1)} m"</small>
    </h2>
    <button
      class="small end"
      aria-label={@roll_label}
      on.click={if probe.is_sweeping { probe.stop() } else { probe.start() }}
    >
      <Icon name={if probe.is_sweeping { icons.pause } else { icons.play }}/>
      <span class="wide-only">{@roll_label}</span>
    </button>
    <button
      class="small"
      aria-label="Draw a line"
      aria-pressed={modes.is_ruling}
      on.click={if modes.is_ruling { modes.stop_ruling() } else { modes.start_ruling() }}
    >
      <Icon name={icons.pen_line}/>
      <span class="wide-only">"Draw a line"</span>
    </button>
    <IconButton
      label="Cut west to east through {@subject}"
      icon={icons.move_horizontal}
      on.click={move_line(projects.west_to_east(work.plan.site, @pivot))}
    />
    <IconButton
      label="Cut north to south through {@subject}"
      icon={icons.move_vertical}
      on.click={move_line(projects.north_to_south(work.plan.site, @pivot))}
    />
  </div>
}
