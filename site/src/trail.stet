// The sheet that's showing, with those that Undo and Redo can bring back.
import json { Json }
import extra/undo { History }
import ./link
import ./sheet { Sheet }

const saved_steps = 50

// Only `with_step`, `undone` and `redone` change the dance that's showing. Each leaves a way back.
pub type Trail { pub readonly sheet: Sheet, history: History<Sheet> }
  claim @history.max_steps >= saved_steps

pub fn Trail.new(sheet: Sheet) -> Trail {
  claim result.sheet == sheet and not result.can_undo() and not result.can_redo()

  Trail { sheet, history: History<Sheet>.new() }
}

pub fn Trail.can_undo(self) -> Bool { @history.can_undo() }

pub fn Trail.can_redo(self) -> Bool { @history.can_redo() }

pub fn Trail.with_step(take self, next: Sheet) -> Trail {
  claim result.sheet == next

  // One Undo brings back whatever was replaced, and showing the same again is no step.
  claim if is_alike(next, @sheet) {
    identical(result.history, @history)
  } else {
    result.can_undo() and result.undone().sheet == @sheet and not result.can_redo()
  }

  var Trail { sheet, history } = take self
  if not is_alike(next, sheet) { history.record(sheet) }
  Trail { sheet: next, history }
}

pub fn Trail.undone(take self) -> Trail {
  var Trail { sheet, history } = take self
  history.undo(edit sheet)
  Trail { sheet, history }
}

pub fn Trail.redone(take self) -> Trail {
  var Trail { sheet, history } = take self
  history.redo(edit sheet)
  Trail { sheet, history }
}

// Undo and Redo take each other back, down to the steps that are left on either side. So after any
// number of Undos, as many Redos bring back the dance.
pub proof fn each_takes_the_other_back(trail: Trail) {
  claim if trail.can_undo() {
    trail.undone().can_redo() and trail.undone().redone() == trail
  }

  claim if trail.can_redo() {
    trail.redone().can_undo() and trail.redone().undone() == trail
  }
}

// The calls' ids are left out, since nobody sees them and a link doesn't keep them.
fn is_alike(a: Sheet, b: Sheet) -> Bool {
  claim result
    == (a.size == b.size
      and a.left_footed == b.left_footed
      and a.tune == b.tune
      and a.calls.map(call => call.figure) == b.calls.map(call => call.figure))

  a.dance() == b.dance() and a.tune == b.tune
}

// The oldest link is first, and the last is for the sheet that was showing. `undone` has those that
// Redo would bring back, nearest first.
data Saved { links: List<Text>, undone: List<Text> = [] }
Saved is Json { is_saved = true }

pub fn Trail.encode(self) -> Text {
  var rest = copy self, links: List<Text> = [link.encode(@sheet)]
  while rest.can_undo() and links.size <= saved_steps {
    rest = rest.undone()
    links.push(link.encode(rest.sheet))
  }

  undone = @undone_sheets().map(sheet => link.encode(sheet))
  json.encode(Saved { links: links.reversed(), undone })
}

// Leaves out the steps that can't be read, and returns none if that's all of them.
pub fn Trail.decode(text: Str) -> Trail? {
  saved = try json.try_decode<Saved>(text)
  sheets = saved.links.filter_map(words => link.decode(words))
  var trail = Trail(try sheets.first())
  for sheet in sheets[1..] { trail = trail.with_step(sheet) }

  trail.with_undone(saved.undone.filter_map(words => link.decode(words)))
}

// Returns the sheets that Redo would bring back, nearest first, as far as they're saved.
pub fn Trail.undone_sheets(self) -> List<Sheet> {
  var rest = copy self, sheets = List<Sheet>()
  while rest.can_redo() and sheets.size < saved_steps {
    rest = rest.redone()
    sheets.push(rest.sheet)
  }

  sheets
}

// Has Redo bring back these sheets, by making each a step and then undoing those steps.
pub fn Trail.with_undone(self, sheets: [Sheet]) -> Trail {
  var trail = copy self, steps = 0
  for sheet in sheets {
    if not is_alike(sheet, trail.sheet) { steps += 1 }
    trail = trail.with_step(sheet)
  }

  for _ in 0..steps { trail = trail.undone() }

  trail
}
