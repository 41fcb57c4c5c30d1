// The caller's sheet, what follows from it, and the ways to change it.
import extra/sortable
import extra/undo { History }
import ./figures { Figure, RingSize }
import ./player
import ./repertoire
import ./sheet { Sheet }
import ./tunes { Tune }

pub var sheet = repertoire.first_steps
pub var history = History<Sheet>.new()

pub live dance = @sheet.dance()
pub live homecoming = @dance.homecoming()

pub fn call(figure: Figure) { change(it => it.call(figure)) }

pub fn remove_call(id: Int) { change(it => it.calls.retain(call => call.id != id)) }

pub fn move_call(move: sortable.Move<Int>) {
  change(it => move.apply(edit it.calls, call => call.id))
}

pub fn clear_calls() { change(it => it.calls.clear()) }

pub fn give_left_feet(guest: Int?) { change(it => it.give_left_feet(guest)) }

pub fn resize(size: RingSize) { change(it => it.resize(size)) }

pub fn set_tune(tune: Tune) { change(it => it.tune = tune) }

pub fn undo_change() {
  if @history.undo(edit @sheet) { player.rewind() }
}

// Rounds are counted from the opening, so a dance that has changed starts again from there.
fn change(make_change: fn(edit Sheet)) {
  before = @sheet.dance()
  @history.change(edit @sheet, make_change)
  if @sheet.dance() != before { player.rewind() }
}
