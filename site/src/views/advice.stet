// How much higher a mast or a wire has to be, seen from it or from the exposed item.
import ../rules/pieces { Piece, max_height }
import ../rules/raising { Remedy, advise_item, advise_support }
import ../rules/supports { Support }
import ../state/editing
import ../state/work
import ../wording { listed, signed }

pub view SupportAdvice(support: Support) {
  live advice = advise_support(work.plan, support, work.exposed)
  live beyond = @advice.beyond.map(item => item.name)

  <section id="advice" class="panel">
    <h2>"How much taller?"</h2>
    if @advice.increase is some(increase) {
      <p class="answer">
        <strong>{signed(increase)}</strong>
        " is the least that lets {support.name()} cover {share(@advice.possible.size, work.exposed.size)}."
      </p>
      <ul class="list">
        for remedy in @advice.possible key remedy.item.id {
          <Choice title={remedy.item.name} remedy={remedy}/>
        }
      </ul>
    } else if work.exposed.is_empty() and work.has_doubts {
      <p>
        "No sample is exposed, but the sphere gets between them. "
        if work.can_sample_finer { "Sample more finely first." } else { "Raise or move a mast." }
      </p>
    } else if work.exposed.is_empty() {
      <p>"Nothing is exposed, so {support.name()} is tall enough."</p>
    }
    if not @beyond.is_empty() {
      <p class="alert warning">
        "No height of {support.name()} up to {max_height} m covers {listed(@beyond, last_word: "or")}. Try another mast, or move this one."
      </p>
    }
  </section>
}

fn share(covered: Int, exposed: Int) -> Text {
  if covered == exposed { "all that's exposed" } else { "{covered} of the {exposed} exposed items" }
}

pub view ItemAdvice(item: Piece) {
  live possible = advise_item(work.plan, item)

  <section id="advice" class="panel">
    <h2>"Which mast could cover it?"</h2>
    if @possible.is_empty() {
      <p class="alert warning">
        "No one mast covers it at any height up to {max_height} m. Move one closer, or add one."
      </p>
    } else {
      <ul class="list">
        for remedy in @possible key remedy.support.id() {
          <Choice title={remedy.support.name()} remedy={remedy}/>
        }
      </ul>
    }
  </section>
}

view Choice(title: Str, remedy: Remedy) {
  height = remedy.height else return
  increase = remedy.increase() else return

  <li>
    <div><b>{title}</b><small>"{signed(increase)}, to {height} m"</small></div>
    <button
      class="small"
      aria-label="Raise {remedy.support.name()} to cover {remedy.item.name}"
      on.click={editing.raise(remedy.support, height)}
    >
      "Raise"
    </button>
  </li>
}
