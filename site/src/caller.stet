// The caller's sheet, what follows from it, and the ways to change it.
import router
import extra/sortable
import extra/undo { History }
import widgets/toasts
import ./dance_card
import ./figures { Figure, RingSize }
import ./link
import ./player
import ./repertoire
import ./sheet { Sheet }
import ./tunes { Tune }

pub var sheet = repertoire.first_steps
pub var history = History<Sheet>.new()

pub live dance = @sheet.dance()
pub live homecoming = @dance.homecoming()

pub fn call(figure: Figure) { change(it => it.call(figure)) }

pub fn remove_call(id: Int) { change(it => it.remove_call(id)) }

pub fn move_call(move: sortable.Move<Int>) { change(it => it.move_call(move)) }

pub fn clear_calls() { change(it => it.clear_calls()) }

pub fn give_left_feet(guest: Int?) { change(it => it.give_left_feet(guest)) }

pub fn resize(size: RingSize) { change(it => it.resize(size)) }

pub fn set_tune(tune: Tune) { change(it => it.tune = tune) }

pub fn open(other: Sheet) { change(it => it = other) }

pub fn undo_change() {
  var earlier = copy @sheet
  if @history.undo(edit earlier) { publish(earlier) }
}

fn change(make_change: fn(edit Sheet)) {
  var changed = copy @sheet
  @history.change(edit changed, make_change)
  if changed.dance() != @dance { dance_card.stamp(changed.dance()) }
  publish(changed)
}

// The address always holds the sheet, so that it can be reloaded or shared.
fn publish(next: Sheet) {
  adopt(next)
  router.replace("#{link.encode(next)}")
}

// Rounds are counted from the opening, so a dance that has changed starts again from there.
fn adopt(next: Sheet) {
  claim if next.dance() != (old @sheet).dance() { player.rewind called }

  is_new_dance = next.dance() != @dance
  @sheet = next
  if is_new_dance { player.rewind() }
}

task open_links {
  restart on router.fragment()

  text = router.fragment()
  if text == link.encode(@sheet) { return }
  linked: Sheet? = if text.is_empty() { repertoire.first_steps } else { link.decode(text) }
  if linked is some(found) {
    @history.clear()
    adopt(found)
  } else {
    toasts.show("That link doesn't hold a whole dance.", kind: :warning)
    publish(@sheet)
  }
}
