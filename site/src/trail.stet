// The sheet that's showing, with those that Undo can bring back.
import json { Json }
import extra/undo { History }
import ./link
import ./sheet { Sheet }

const saved_steps = 50

// Other files can only put in a new sheet by `show`, which leaves a way back.
pub type Trail { pub readonly sheet: Sheet, history: History<Sheet> }
  claim @history.max_steps >= saved_steps

pub fn Trail.new(sheet: Sheet) -> Trail {
  claim result.sheet == sheet and not result.can_undo()

  Trail { sheet, history: History<Sheet>.new() }
}

pub fn Trail.can_undo(self) -> Bool { @history.can_undo() }

pub fn Trail.show(edit self, next: Sheet) {
  claim @sheet == next

  // One Undo brings back whatever was replaced, and showing the same again is no step.
  claim if is_alike(next, old @sheet) {
    identical(@history, old @history)
  } else {
    @can_undo() and @undone().sheet == old @sheet
  }

  if not is_alike(next, @sheet) { @history.record(@sheet) }
  @sheet = next
}

pub fn Trail.undone(take self) -> Trail {
  var Trail { sheet, history } = take self
  history.undo(edit sheet)
  Trail { sheet, history }
}

// The calls' ids are left out, since nobody sees them and a link doesn't keep them.
fn is_alike(a: Sheet, b: Sheet) -> Bool {
  claim result
    == (a.size == b.size
      and a.left_footed == b.left_footed
      and a.tune == b.tune
      and a.calls.map(call => call.figure) == b.calls.map(call => call.figure))

  a.dance() == b.dance() and a.tune == b.tune
}

// The oldest link is first, and the last is for the sheet that was showing.
data Saved { links: List<Text> }
Saved is Json { is_saved = true }

pub fn Trail.encode(self) -> Text {
  var rest = copy self, links: List<Text> = [link.encode(@sheet)]
  while rest.can_undo() and links.size <= saved_steps {
    rest = rest.undone()
    links.push(link.encode(rest.sheet))
  }

  json.encode(Saved { links: links.reversed() })
}

// Leaves out the steps that can't be read, and returns none if that's all of them.
pub fn Trail.decode(text: Str) -> Trail? {
  sheets = (try json.try_decode<Saved>(text)).links.filter_map(words => link.decode(words))
  var trail = Trail(try sheets.first())
  for sheet in sheets[1..] { trail.show(sheet) }

  trail
}
