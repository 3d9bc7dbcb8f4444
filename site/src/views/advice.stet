// How much taller a mast has to be, seen from the mast or from the exposed item.
import ../rules/pieces { Piece, max_height }
import ../rules/raising { Remedy, advise_item, advise_mast }
import ../state/editing
import ../state/work
import ../wording { listed, signed }

fn apply(remedy: Remedy) {
  editing.put(Piece { ..remedy.mast, height: remedy.height else return })
}

pub view MastAdvice(mast: Piece) {
  live advice = advise_mast(work.plan, mast, work.exposed)
  live beyond = @advice.beyond.map(item => item.name)

  <section id="advice" class="panel">
    <h2>"How much taller?"</h2>
    if @advice.increase is some(increase) {
      <p class="answer">
        <strong>{signed(increase)}</strong>
        " is the least that lets {mast.name} cover {share(@advice.possible.size, work.exposed.size)}."
      </p>
      <ul class="list">
        for remedy in @advice.possible key remedy.item.id {
          <Choice title={remedy.item.name} remedy={remedy}/>
        }
      </ul>
    } else if work.exposed.is_empty() and work.has_doubts {
      <p>
        "No sample is exposed, but the sphere gets between them. "
        if work.can_sample_finer { "Sample more finely first." } else { "Raise or move a mast." }
      </p>
    } else if work.exposed.is_empty() {
      <p>"Nothing is exposed, so {mast.name} is tall enough."</p>
    }
    if not @beyond.is_empty() {
      <p class="alert warning">
        "No height of {mast.name} up to {max_height} m covers {listed(@beyond, last_word: "or")}. Try another mast, or move this one."
      </p>
    }
  </section>
}

fn share(covered: Int, exposed: Int) -> Text {
  if covered == exposed { "all that's exposed" } else { "{covered} of the {exposed} exposed items" }
}

pub view ItemAdvice(item: Piece) {
  live possible = advise_item(work.plan, item)

  <section id="advice" class="panel">
    <h2>"Which mast could cover it?"</h2>
    if @possible.is_empty() {
      <p class="alert warning">
        "No one mast covers it at any height up to {max_height} m. Move one closer, or add one."
      </p>
    } else {
      <ul class="list">
        for remedy in @possible key remedy.mast.id {
          <Choice title={remedy.mast.name} remedy={remedy}/>
        }
      </ul>
    }
  </section>
}

view Choice(title: Str, remedy: Remedy) {
  height = remedy.height else return
  increase = remedy.increase() else return

  <li>
    <div><b>{title}</b><small>"{signed(increase)}, to {height} m"</small></div>
    <button
      class="small"
      aria-label="Raise {remedy.mast.name} to cover {remedy.item.name}"
      on.click={apply(remedy)}
    >
      "Raise"
    </button>
  </li>
}
