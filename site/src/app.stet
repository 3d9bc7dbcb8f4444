import browser
import icons
import site
import widgets/dialog
import widgets/toasts
import widgets/tooltips
import ./state/keyboard
import ./state/work
import ./views/details { Details }
import ./views/drawings { Drawings }
import ./views/file_menu { FileMenu }
import ./views/globe { Glass }
import ./views/help { HelpButton, Primer }
import ./views/icon_button { IconButton }
import ./views/inputs { finish_entries_on_press }
import ./views/method { Method }
import ./views/schedule { Schedule }
import ./views/verdict { Verdict }

// The search runs at every step of a drag, and Wasm doubles its speed.
const config = site.Config { wasm: ["site/src/rules/sampling", "site/src/rules/strike"] }

view Page() {
  <div class="app" on.keydown={keyboard.press(event)}>
    <header class="dark">
      <img src="/icon.svg" alt="" width="32" height="32"/>
      <h1>"Lightning Mast Plan"</h1>
      <p>{work.plan.name}</p>
      <IconButton
        label="Undo"
        icon={icons.undo_2}
        disabled={not work.can_undo}
        on.click={work.step_back()}
      />
      <IconButton
        label="Redo"
        icon={icons.redo_2}
        disabled={not work.can_redo}
        on.click={work.step_forward()}
      />
      <FileMenu/>
      <HelpButton/>
    </header>
    <Verdict/>
    <aside class="results" aria-label="Results">
      <Method/>
      <Schedule/>
    </aside>
    <main on.mount={finish_entries_on_press(element)}>
      <Drawings/>
    </main>
    <aside class="details" aria-label="Details"><Details/><Primer/></aside>
    <Glass/>
    <dialog.ConfirmDialog/>
    <toasts.ToastList/>
    <tooltips.Tooltips/>
  </div>
}
