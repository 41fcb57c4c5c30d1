import ./figures { Figure }

// Returns the link of the sheet that's showing, and then those that Undo would bring back.
fn links(trail: Trail) -> List<Text> {
  [link.encode(trail.sheet)] + if trail.can_undo() { links(trail.undone()) } else { [] }
}

// The same, for Redo.
fn links_ahead(trail: Trail) -> List<Text> {
  [link.encode(trail.sheet)] + if trail.can_redo() { links_ahead(trail.redone()) } else { [] }
}

fn check_saving(trail: Trail) {
  (behind, ahead) = (links(trail), links_ahead(trail))
  read_back = Trail.decode(trail.encode())
  expect read_back.map(it => links(it)) == behind[..min(behind.size, 51)]
  expect read_back.map(it => links_ahead(it)) == ahead[..min(ahead.size, 51)]
}

test "a saved trail reads back with fifty steps each way" (first: Sheet, later: List<Sheet>) {
  var trail = Trail(first)
  for sheet in later { trail = trail.with_step(sheet) }

  check_saving(trail)
  while trail.can_undo() {
    trail = trail.undone()
    check_saving(trail)
  }
}

test "all of a thousand steps can be undone and redone, and the nearest are saved on the way" {
  var trail = Trail(Sheet(8, [], none, :hill))
  for step in 0..1100 {
    trail = trail.with_step(Sheet(16, [Figure.all[step % 9]], step % 16, :hill))
  }

  full = copy trail
  for undos in 1..=1000 {
    trail = trail.undone()
    if undos is 49..=51 | 500 | 949..=951 { check_saving(trail) }
  }

  expect not trail.can_undo()
  for _ in 0..1000 { trail = trail.redone() }

  expect trail == full
}

test "steps that were saved before there was a Redo still open" {
  trail = Trail.decode(`{"links":["8.hill.0.star","10.bells.nobody"]}`)
  expect trail.map(it => (links(it).size, it.can_redo())) == (2, false)
}

test "an undone step that can't be read is dropped, and so is the repeat that it leaves" {
  trail = Trail.decode(`{"links":["8.hill.0","8.hill.1"],"undone":["8.hil","8.hill.1","8.hill.2"]}`)
  expect trail.map(it => links(it)) == ["8.hill.1", "8.hill.0"]
  expect trail.map(it => links_ahead(it)) == ["8.hill.1", "8.hill.2"]
}

test "a step that can't be read doesn't take the others with it" {
  trail = Trail.decode(`{"links":["8.hill.0.star","8.hill.0.sta","10.bells.nobody"]}`)
  expect trail.map(it => links(it)) == ["10.bells.nobody", "8.hill.0.star"]
}

test "a sheet that differs only in its calls' ids is no step" {
  var sheet = Sheet(8, [:mirror, :star], none, :hill)
  sheet.remove_call(1)
  var trail = Trail(sheet)
  trail = trail.with_step(Sheet(8, [:star], none, :hill))
  expect not trail.can_undo()
}
