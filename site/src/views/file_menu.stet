import browser
import icons { Icon }
import json
import uploads
import widgets/menus
import widgets/toasts
import ../report
import ../rules/example
import ../rules/projects { Project }
import ../state/editing
import ../state/plan_pointer
import ../state/work

// The fullest plan's file is under a tenth of this size.
const max_file_bytes = 1_000_000

fn switch_to(project: Project) {
  if project != work.project {
    toasts.show("Opened {project.plan.name}. Undo brings the last plan back.")
  }

  work.save(project)
  editing.select(none)
  plan_pointer.show_all()
}

action open_file(file: File) {
  queue if running

  text = if Files.size(file) <= max_file_bytes { await Files.read_text(file) } else { none }
  if json.try_decode<Project>(text else "") is some(project) {
    switch_to(project)
  } else {
    toasts.show("{Files.name(file)} isn't a valid plan, so nothing was changed.", kind: :error)
  }
}

fn download(text: Str, extension: Str) {
  Files.download(File([text], "{work.plan.name.replace("/", "-")}.{extension}"))
}

pub view FileMenu() {
  <uploads.FileButton
    class="ghost"
    aria-label="Open"
    accept=".json"
    multiple={false}
    on.files={for file in value { open_file(file) }}
  >
    <Icon name={icons.folder_open}/><span class="wide-only">"Open"</span>
  </uploads.FileButton>
  <menus.Menu class="ghost" aria-label="File">
    view label() {
      <Icon name={icons.file_down}/><span class="wide-only">"File"</span>
    }
    <menus.MenuItem on.click={download(json.encode(work.project), "json")}>
      "Download the plan"
    </menus.MenuItem>
    <menus.MenuItem on.click={download(report.schedule(work.plan), "csv")}>
      "Download the verdicts as CSV"
    </menus.MenuItem>
    <hr/>
    <menus.MenuItem on.click={switch_to(projects.empty())}>"Start an empty site"</menus.MenuItem>
    <menus.MenuItem on.click={switch_to(example.project())}>"Load the example"</menus.MenuItem>
  </menus.Menu>
}
