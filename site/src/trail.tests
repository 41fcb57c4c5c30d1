// Returns the link of the sheet that's showing, and then those that Undo would bring back.
fn links(trail: Trail) -> List<Text> {
  [link.encode(trail.sheet)] + if trail.can_undo() { links(trail.undone()) } else { [] }
}

test "a saved trail reads back with its latest fifty steps" (first: Sheet, later: List<Sheet>) {
  var trail = Trail(first)
  for sheet in later { trail.show(sheet) }

  all = links(trail)
  expect Trail.decode(trail.encode()).map(it => links(it)) == all[..min(all.size, 51)]
}

test "a step that can't be read doesn't take the others with it" {
  trail = Trail.decode(`{"links":["8.hill.0.star","8.hill.0.sta","10.bells.nobody"]}`)
  expect trail.map(it => links(it)) == ["10.bells.nobody", "8.hill.0.star"]
}

test "a sheet that differs only in its calls' ids is no step" {
  var sheet = Sheet(8, [:mirror, :star], none, :hill)
  sheet.remove_call(1)
  var trail = Trail(sheet)
  trail.show(Sheet(8, [:star], none, :hill))
  expect not trail.can_undo()
}
