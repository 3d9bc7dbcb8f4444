import browser
import icons { Icon }
import json
import uploads
import widgets/dialog
import widgets/menus
import widgets/toasts
import ../report
import ../rules/example
import ../rules/projects { Project }
import ../state/editing
import ../state/modes
import ../state/plan_pointer
import ../state/stringing
import ../state/work
import ../wording

// The fullest plan's file is under a tenth of this size.
const max_file_bytes = 1_000_000

// The example and an empty site can be had again from the menu, so they're replaced unasked.
fn would_lose_work(next: Project) -> Bool {
  not [next, example.project(), projects.empty()].any(it => it.plan == work.plan)
}

fn ask_to_replace() -> Bool {
  await dialog.confirm(
    "Replace {work.plan.name}?",
    detail: "This browser keeps one plan, and Undo only brings it back while the page stays open. "
      + "To keep it, download it first.",
    accept: "Replace",
    is_destructive: true,
  )
}

action switch_to(project: Project) {
  queue if running

  if would_lose_work(project) and not await ask_to_replace() { return }
  if project != work.project {
    toasts.show("Opened {project.plan.name}. Undo brings the last plan back.")
  }

  work.save(project)
  modes.forget_pieces()
  plan_pointer.show_all()
}

action open_file(file: File) {
  queue if running

  text = if Files.size(file) <= max_file_bytes { await Files.read_text(file) } else { none }
  if json.try_decode<Project>(text else "") is some(project) {
    switch_to(project)
  } else {
    reason = projects.objection_to_wires(text else "").map(it => " {wording.explain(it)}") else ""
    toasts.show(
      "{Files.name(file)} isn't a valid plan, so nothing was changed.{reason}",
      kind: :error,
    )
  }
}

fn download(text: Str, extension: Str) {
  Files.download(File([text], "{work.plan.name.replace("/", "-")}.{extension}"))
}

pub view FileMenu() {
  <uploads.FileButton
    class="ghost"
    aria-label="Open"
    accept=".json"
    multiple={false}
    on.files={for file in value { open_file(file) }}
  >
    <Icon name={icons.folder_open}/><span class="wide-only">"Open"</span>
  </uploads.FileButton>
  <menus.Menu class="ghost" aria-label="File">
    view label() {
      <Icon name={icons.file_down}/><span class="wide-only">"File"</span>
    }
    <menus.MenuItem on.click={download(json.encode(work.project), "json")}>
      "Download the plan"
    </menus.MenuItem>
    <menus.MenuItem on.click={download(report.schedule(work.plan), "csv")}>
      "Download the verdicts as CSV"
    </menus.MenuItem>
    <hr/>
    <menus.MenuItem on.click={switch_to(projects.empty())}>"Start an empty site"</menus.MenuItem>
    <menus.MenuItem on.click={switch_to(example.project())}>"Load the example"</menus.MenuItem>
  </menus.Menu>
}
