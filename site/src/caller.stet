// The caller's sheet, what follows from it, and the ways to change it.
import browser
import router
import extra/sortable
import widgets/toasts
import ./address
import ./dance_card
import ./figures { Figure, RingSize }
import ./offers { Offer }
import ./player
import ./sheet { Sheet }
import ./tab_storage
import ./trail { Trail }
import ./tunes { Tune }
import ./way_home

var trail = Trail(address.sheet_at_load)

pub live sheet = @trail.sheet
pub live can_undo = @trail.can_undo()
pub live can_redo = @trail.can_redo()
pub live dance = @sheet.dance()
pub live ending = @dance.ending()

// The chart has just the first lap of a loop, which stands for the later ones.
pub fn charted(round: Int) -> Int {
  if @ending is :lost(found) { found.original(round) } else { round }
}

pub fn call(figure: Figure) { change_and_stamp(it => it.call(figure)) }

pub fn remove_call(id: Int) { change_and_stamp(it => it.remove_call(id)) }

pub fn move_call(move: sortable.Move<Int>) { change_and_stamp(it => it.move_call(move)) }

pub fn clear_calls() { change_and_stamp(it => it.clear_calls()) }

pub fn give_left_feet(guest: Int?) { change_and_stamp(it => it.give_left_feet(guest)) }

pub fn resize(size: RingSize) { change_and_stamp(it => it.resize(size)) }

pub fn set_tune(tune: Tune) { change_and_stamp(it => it.tune = tune) }

pub fn open(other: Sheet) { change_and_stamp(it => it = other) }

// This stamps no dare, since the caller didn't find the dance themselves.
pub fn take_offer(offer: Offer) { set_trail_and_address(@trail.with_step(offer.taken(@sheet))) }

pub fn undo_change() { set_trail_and_address(@trail.undone()) }

pub fn redo_change() { set_trail_and_address(@trail.redone()) }

fn change_and_stamp(make_change: fn(edit Sheet)) {
  var changed = copy @sheet
  make_change(edit changed)
  if changed.dance() != @dance { dance_card.stamp(changed) }
  set_trail_and_address(@trail.with_step(changed))
}

// The address always holds the sheet, so that it can be reloaded or shared.
fn set_trail_and_address(next: Trail) {
  set_trail(next)
  address.set(next.sheet)
}

// Rounds are counted from the opening, so a dance that has changed starts again from there.
fn set_trail(next: Trail) {
  claim if next.sheet.dance() != (old @trail).sheet.dance() { player.rewind called }

  // No offer outlasts the dance that it was made for.
  claim if next.sheet.dance() != (old @trail).sheet.dance() { way_home.withdraw_offers called }

  is_new_dance = next.sheet.dance() != @dance
  @trail = next
  tab_storage.save(next)
  if is_new_dance {
    player.rewind()
    way_home.withdraw_offers()
  }
}

fn open_address(is_new_load: Bool = false) {
  // An earlier load of the page may have left steps, or a later one while this one was frozen.
  known = tab_storage.take_over() else @trail
  match address.arrival(known, is_new_load) {
    // No step, and Redo stays. The calls keep their ids, since the address only followed a change.
    :same_dance => set_trail(known)

    // One step of Undo, which ends Redo. The address stays as it was given.
    :link(linked) => set_trail(known.with_step(linked))

    // The same, but Redo stays. The address lags after a burst of Undos, and a reload then mustn't
    // lose what they undid.
    :lagging_reload(linked) => set_trail(known.with_step(linked).with_undone(known.undone_sheets()))

    // No step, and Redo stays. The address goes back to the dance.
    :damaged_link => {
      toasts.show("That link doesn't hold a whole dance.", kind: :warning)
      set_trail_and_address(known)
    }
  }
}

task open_each_address {
  restart on router.fragment()

  open_address(is_new_load: router.arrival is :loaded)
}

// Coming back to a page that was frozen opens its link again, though its address hasn't changed.
task open_address_on_waking {
  window.on_pageshow(event => if event.persisted { open_address() })
}
