// The middle of the page: the plan or the 3D view, with the section below it.
import extra/panes { Pane, Panes }
import widgets/tabs
import ../state/dragging
import ../state/modes
import ../state/plan_pointer
import ../state/stringing
import ./add_buttons { AddButtons }
import ./model { ModelView }
import ./plan { PlanView }
import ./section { SectionView }
import ./section_bar { SectionBar }

// The section starts smaller in a short window, to leave room for the plan.
var layout = [
  Pane { label: "Site", least: 220 },
  Pane { label: "Section", size: (Window.size().1 * 3 / 10).clamp(230, 340), least: 170 },
]

table Angle | label: Str {
  above     | "Plan"
  around    | "3D"
}

var angle = Angle.above

// A line can only be drawn on the plan, and a mast only pointed at there.
task show_plan_for_pointing {
  run while modes.is_pointing

  @angle = :above
}

fn show(chosen: Angle) {
  @angle = chosen
  modes.call_off()
  plan_pointer.let_go_of_all()
}

pub view Drawings() {
  <Panes panes={@layout} is_stacked={true}>
    view pane(index) {
      <div class="sheet">
        if index == 0 {
          <SiteSheet/>
        } else {
          <SectionBar/>
          <SectionView/>
        }
      </div>
    }
  </Panes>
}

view SiteSheet() {
  <div class="bar">
    <AddButtons/>
    <tabs.Tabs
      id="angle"
      class="end"
      aria-label="View"
      items={Angle.all}
      selected={@angle}
      on.select={show(value)}
    >
      view label(choice) { {choice.label} }
    </tabs.Tabs>
  </div>
  <tabs.Panel id="angle" class="sheet">
    match @angle {
      :above => <PlanView/>
      :around => <ModelView/>
    }
  </tabs.Panel>
}
