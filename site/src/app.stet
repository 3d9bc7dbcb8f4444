import ./state/work
import ./views/plan { PlanView }
import ./views/verdict { Verdict }

view Page() {
  <div class="app">
    <header class="dark">
      <img src="/icon.svg" alt="" width="32" height="32"/>
      <h1>"Lightning Mast Plan"</h1>
      <p>{work.plan.name}</p>
    </header>
    <aside class="results" aria-label="Results">
      <Verdict/>
    </aside>
    <main>
      <PlanView/>
    </main>
  </div>
}
