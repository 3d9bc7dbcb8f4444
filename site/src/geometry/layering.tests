import ../rules/example
import ../rules/yards { item, mast }
import ./orbit { Orbit }

fn eye_at(degrees: Int) -> Eye {
  orbit = Orbit { turn: F64(degrees) * 0.01745 }
  Eye(orbit, Vector { x: 110.0, y: 74.0 }, 24.0, Vector { x: 800.0, y: 500.0 })
}

// This walks toward the viewer from each corner and centre, a metre at a time.
fn is_behind_any(piece: Piece, others: [Piece], eye: Eye) -> Bool {
  for start in outline(piece).grown(-0.1).corners() + [centre_of(piece)] {
    for metres in 1..130 {
      at = start + eye.to_viewer() * F64(metres)
      if others.any(other => outline(other).distance_to(at) == 0.0) { return true }
    }
  }

  false
}

test "from every side of the example, no piece is drawn over one that's in front of it" {
  plan = example.project().plan
  standing = plan.equipment() + plan.masts()
  eye = eye_at(each(0, 23, 60, 90, 115, 160, 180, 205, 250, 270, 300, 340))
  order = far_to_near(standing, eye)
  expect order.sorted_by(it => it.id) == standing
  for i, piece in order { expect not is_behind_any(piece, order[..i], eye) }
}

test "a long item that's drawn early, for a mast's sake, still covers a low one beneath it" {
  standing = [
    item(1, 52.0, 30.0, 72.0, 4.0, 8.0),
    item(2, 60.0, 30.0, 7.0, 2.0, 5.0),
    mast(3, 81.0, 36.0, 18.0),
  ]
  expect far_to_near(standing, eye_at(23)).map(it => it.name) == ["T2", "T1", "M3"]
}

// From the south-west, M3 is behind T1 and in front of T2, and M4 is the other way round.
test "each piece is drawn once, even if crossing items leave no order that's right" {
  standing = [
    item(1, 50.0, 30.0, 60.0, 2.0, 8.0),
    item(2, 50.0, 30.0, 2.0, 60.0, 8.0),
    mast(3, 45.0, 25.0, 18.0),
    mast(4, 55.0, 35.0, 18.0),
  ]
  expect far_to_near(standing, eye_at(45)).sorted_by(it => it.id) == standing
}
