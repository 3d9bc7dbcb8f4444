// How high a mast or a wire has to be, seen from it or from the exposed item.
import ../geometry/segments { segment_of }
import ../geometry/shapes { outline }
import ../geometry/vector { centre_of }
import ../rules/advice { advise_item, advise_support }
import ../rules/lowering { wires_to_lower }
import ../rules/pieces { Height, Piece, max_height }
import ../rules/raising { Remedy, taken_along }
import ../rules/supports { Support }
import ../state/editing
import ../state/work
import ../wording { listed, signed, some_of }

// It's rounded to a millimetre, so that items which are equally near keep the plan's order.
fn gap(support: Support, item: Piece) -> F64 {
  distance = match support {
    :mast(mast) => outline(item).distance_to(centre_of(mast))
    :wire(wire) => outline(item).gap_to(segment_of(work.plan, wire))
  }

  distance.round_to(3)
}

pub view SupportAdvice(support: Support) {
  live advice = advise_support(work.plan, support, work.exposed)
  live beyond = @advice.beyond.sorted_by(item => gap(support, item)).map(item => item.name)
  live is_wire = support is :wire(_)
  live ceiling = work.plan.ceiling(support)
  live reach = if support.height() < @ceiling { " as far as {@ceiling} m" } else { "" }

  <section id="advice" class="panel">
    <h2>
      if @is_wire { "How much higher?" } else { "How much taller?" }
    </h2>
    if @advice.increase is some(increase) {
      <p class="answer">
        <strong>{signed(increase)}</strong>
        " is the least that lets {support.name()} cover {share(@advice.possible.size, work.exposed.size)}."
      </p>
      <ul class="list">
        for remedy in @advice.possible key remedy.item.id {
          <Choice title={remedy.item.name} remedy={remedy}/>
        }
      </ul>
    } else if work.exposed.is_empty() and work.has_doubts {
      <p>
        "No sample is exposed, but the sphere gets between them. "
        if work.can_sample_finer { "Sample more finely first." } else { "Raise or move a mast." }
      </p>
    } else if work.exposed.is_empty() {
      <p>
        "Nothing is exposed, so {support.name()} is {if @is_wire { "high" } else { "tall" }} enough."
      </p>
    }
    if not @advice.if_lowered.is_empty() {
      <Lowering wire={support.name()} items={@advice.if_lowered.map(item => item.name)}/>
    }
    if not @beyond.is_empty() {
      <p class="alert warning">
        "Raising {support.name()}{@reach} wouldn't cover {some_of(@beyond, last_word: "or")}. "
        if @is_wire {
          "Try another wire, or a mast."
        } else {
          "Try another mast, or move this one."
        }
      </p>
    }
  </section>
}

fn share(covered: Int, exposed: Int) -> Text {
  if covered == exposed { "all that's exposed" } else { "{covered} of the {exposed} exposed items" }
}

pub view ItemAdvice(item: Piece) {
  live possible = advise_item(work.plan, item)
  live too_high = wires_to_lower(work.plan, item)
  live has_wires = not work.plan.wires.is_empty()

  <section id="advice" class="panel">
    <h2>
      if @has_wires { "Which mast or wire could cover it?" } else { "Which mast could cover it?" }
    </h2>
    for wire in @too_high { <Lowering wire={wire.name} items={[item.name]}/> }
    if not @possible.is_empty() {
      <ul class="list">
        for remedy in @possible key remedy.support.id() {
          <Choice title={remedy.support.name()} remedy={remedy}/>
        }
      </ul>
    } else if @too_high.is_empty() {
      <p class="alert warning">
        "Raising any one mast as far as {max_height} m wouldn't cover it. "
        if @has_wires { "Nor would raising a wire. " }
        "Move a mast closer, add one, or string a wire."
      </p>
    }
  </section>
}

view Lowering(wire: Str, items: [Text]) {
  <p>
    "Fixing {wire} at "
    <b>"{work.plan.radius} m"</b>
    ", with its sag kept, would cover {listed(items)}."
  </p>
}

// The highest come first.
fn names_by_height(supports: [Support]) -> Map<Height, List<Text>> {
  var names = Map<Height, List<Text>>()
  for support in supports.sorted_by(it => -it.height().units) {
    names.get_or_insert(support.height(), []).push(support.name())
  }

  names
}

view Choice(title: Str, remedy: Remedy) {
  height = remedy.height else return
  increase = remedy.increase() else return
  lifted = names_by_height(taken_along(work.plan, remedy.support, height))

  <li>
    <div>
      <b>{title}</b>
      <small>"{signed(increase)}, to {height} m"</small>
      for reached, names in lifted {
        <small>
          "{listed(names)} {if names.size == 1 { "goes" } else { "go" }} up to {reached} m too."
        </small>
      }
    </div>
    <button
      class="small"
      aria-label="Raise {remedy.support.name()} to cover {remedy.item.name}"
      on.click={editing.raise(remedy.support, height)}
    >
      "Raise"
    </button>
  </li>
}
