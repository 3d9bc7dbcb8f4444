import ../rules/projects { Project }
import ../rules/yards { uneven_yard }

fn version(number: Int) -> Project {
  var numbered = uneven_yard()
  numbered.name = "Version {number}"
  Project(numbered, projects.empty().line)
}

// A page would take many minutes over the longer runs, so this goes straight to its history.
test "however many changes are made, each is undone in turn, and then redone" {
  changes = each(0, 1, 201, 5001, 20_000)
  var steps = new_history(), current = version(changes)
  for number in 0..changes { steps.record(version(number)) }
  for number in reverse 0..changes {
    expect steps.undo(edit current) and current == version(number)
  }

  expect not steps.can_undo()
  for number in 1..=changes {
    expect steps.redo(edit current) and current == version(number)
  }

  expect not steps.can_redo()
}
