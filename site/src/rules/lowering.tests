import ./advice { advise_support }
import ./yards { high_wire_yard, item }

test "a wire above the radius is offered for just the items that it would cover there" {
  var plan = high_wire_yard()
  plan.put(item(5, 40.0, 30.0, 4.0, 4.0, 11.1))
  plan.put(item(6, 60.0, 30.0, 4.0, 4.0, 11.2))
  advice = advise_support(plan, :wire(plan.wires[0]), plan.equipment())
  expect advice.if_lowered.map(it => it.name) == ["T1", "T5"]
  expect advice.beyond.map(it => it.name) == ["T6"] and advice.increase is none
  expect plan.equipment().map(it => wires_to_lower(plan, it).size) == [1, 1, 0]
}

test "a wire isn't offered at the radius if it sags by more than that" {
  var plan = high_wire_yard(top: 0.0)
  plan.put_wire(Wire { ..plan.wires[0], sag: each(10.0, 20.1) })
  expect wires_to_lower(plan, plan.pieces[2]).is_empty() == (plan.wires[0].sag == 20.1)
}
