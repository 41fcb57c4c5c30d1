// The caller's sheet, what follows from it, and the ways to change it.
import extra/sortable
import extra/undo { History }
import ./figures { Figure }
import ./player
import ./repertoire
import ./sheet { Sheet }

pub var sheet = repertoire.first_steps
pub var history = History<Sheet>.new()

pub live dance = @sheet.dance()
pub live homecoming = @dance.homecoming()

pub fn call(figure: Figure) { change(it => it.call(figure)) }

pub fn remove_call(id: Int) { change(it => it.calls.retain(call => call.id != id)) }

pub fn move_call(move: sortable.Move<Int>) {
  change(it => move.apply(edit it.calls, call => call.id))
}

pub fn clear_calls() { change(it => it.calls.clear()) }

pub fn undo_change() {
  if @history.undo(edit @sheet) { player.rewind() }
}

// Rounds are counted from the opening, so a dance that has changed starts again from there.
fn change(make_change: fn(edit Sheet)) {
  before = copy @sheet
  @history.change(edit @sheet, make_change)
  if @sheet != before { player.rewind() }
}
