import ../findings { assess }
import ../yards { mast, one_wire_yard, strung, uneven_yard, yard }

test "a mast can't be lowered below a wire that's under its top, and the refusal names that wire" {
  var plan = uneven_yard()
  plan.put(mast(5, 10.0, 55.0, 20.0))
  plan = strung(plan, [(1, 5)])
  before = copy plan
  expect plan.put(mast(1, 10.0, 30.0, 14.9)) fails Refusal.above_mast("W1", "M1")
  expect plan == before
  plan.put(mast(1, 10.0, 30.0, 15.0))
  expect plan.wires.map(it => it.height) == [15.0, 15.0]
}

test "a wire that counts follows its mast no higher than the radius, so it still protects" {
  var plan = one_wire_yard()
  plan.put(mast(1, 10.0, 30.0, 40.0))
  plan.put(mast(2, 90.0, 30.0, each(30.0, 30.1, 60.0)))
  expect plan.wires[0].height == 30.0 and assess(plan)[0].is_protected()
}

test "a wire that's already above the radius follows its mast up, and down until it counts" {
  var plan = uneven_yard()
  plan.radius = 14.9
  plan.put(mast(2, 90.0, 30.0, 24.0))
  expect plan.wires[0].height == 20.0
  plan.put(mast(1, 10.0, 30.0, 14.9))
  expect plan.wires[0].height == 14.9 and plan.ignored_wires().is_empty()
}

// A slow model, which takes a mast and its wires a tenth of a metre at a time. None is a refusal.
fn wires_by_steps(plan: Plan, changed: Piece, wanted: Height) -> List<Wire>? {
  var moved = copy plan.wires
  for edit wire in moved {
    if wire.from != changed.id and wire.to != changed.id { continue }
    other = try plan.get(wire.from + wire.to - changed.id)
    if wire.height == changed.height {
      while wire.height > wanted { wire.height -= 0.1 }
      while wire.height < wanted and wire.height != other.height and wire.height != plan.radius {
        wire.height += 0.1
      }
    }

    if wire.height > wanted or wire.height < wire.sag { return none }
  }

  moved
}

// These are close to each other and to the radius, so that ties are common.
type Near = Metres where 9.7 <= it <= 10.3
type Corner = Id where it <= 3

test "wires follow a run of changes to their masts as a slow model does" (
  sags: (Near, Near),
  changes: List<(Corner, Near)>,
) {
  var plan = yard([mast(1, 10.0, 10.0, 10.3), mast(2, 50.0, 10.0, 10.3), mast(3, 30.0, 40.0, 10.3)])
  plan = strung(plan, [(1, 2), (2, 3), (3, 1)])
  plan.put_wire(Wire { ..plan.wires[0], sag: sags.0 })
  plan.put_wire(Wire { ..plan.wires[1], height: sags.1, sag: 9.7 })
  plan.radius = 10.0
  for (id, height) in changes {
    before = copy plan
    changed = Piece { ..before.pieces[id - 1], height }
    expected = wires_by_steps(before, before.pieces[id - 1], height)
    plan.put(changed) catch _ {
      expect expected is none and plan == before
      continue
    }

    expect plan.wires == expected
    expect plan.pieces == before.pieces.map(it => if it.id == id { changed } else { it })
  }
}
