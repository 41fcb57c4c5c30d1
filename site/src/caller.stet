// The caller's sheet, what follows from it, and the ways to change it.
import browser
import router
import extra/sortable
import widgets/toasts
import ./dance_card
import ./figures { Figure, RingSize }
import ./link
import ./offers { Offer }
import ./player
import ./repertoire
import ./sheet { Sheet }
import ./tab_storage
import ./trail { Trail }
import ./tunes { Tune }
import ./way_home

// Until the first link is opened, this only stands in, and isn't a dance for Undo to bring back.
var trail = Trail(repertoire.first_steps)
var has_opened_link = false

pub live sheet = @trail.sheet
pub live can_undo = @trail.can_undo()
pub live can_redo = @trail.can_redo()
pub live dance = @sheet.dance()
pub live homecoming = @dance.homecoming()
pub live lost_in = if @homecoming is none { @dance.find_loop() } else { none }

// The chart has just the first lap of a loop, which stands for the later ones.
pub fn charted(round: Int) -> Int { @lost_in?.original(round) else round }

pub fn call(figure: Figure) { change(it => it.call(figure)) }

pub fn remove_call(id: Int) { change(it => it.remove_call(id)) }

pub fn move_call(move: sortable.Move<Int>) { change(it => it.move_call(move)) }

pub fn clear_calls() { change(it => it.clear_calls()) }

pub fn give_left_feet(guest: Int?) { change(it => it.give_left_feet(guest)) }

pub fn resize(size: RingSize) { change(it => it.resize(size)) }

pub fn set_tune(tune: Tune) { change(it => it.tune = tune) }

pub fn open(other: Sheet) { change(it => it = other) }

// This stamps no dare, since the caller didn't find the dance themselves.
pub fn take_offer(offer: Offer) { show(offer.taken(@sheet)) }

pub fn undo_change() { publish(@trail.undone()) }

pub fn redo_change() { publish(@trail.redone()) }

fn change(make_change: fn(edit Sheet)) {
  var changed = copy @sheet
  make_change(edit changed)
  if changed.dance() != @dance { dance_card.stamp(changed) }
  show(changed)
}

fn show(changed: Sheet) {
  var next = copy @trail
  next.show(changed)
  publish(next)
}

// The address always holds the sheet, so that it can be reloaded or shared.
fn publish(next: Trail) {
  adopt(next)
  router.replace("#{link.encode(next.sheet)}")
}

// Rounds are counted from the opening, so a dance that has changed starts again from there.
fn adopt(next: Trail) {
  claim if next.sheet.dance() != (old @trail).sheet.dance() { player.rewind called }

  // No offer outlasts the dance that it was made for.
  claim if next.sheet.dance() != (old @trail).sheet.dance() { way_home.withdraw_offers called }

  is_new_dance = next.sheet.dance() != @dance
  @trail = next
  tab_storage.save(next)
  if is_new_dance {
    player.rewind()
    way_home.withdraw_offers()
  }
}

fn open_link() {
  text = router.fragment()
  linked: Sheet? = if text.is_empty() { repertoire.first_steps } else { link.decode(text) }
  own = if @has_opened_link { copy @trail } else { Trail(linked else @sheet) }
  var next = tab_storage.take_over() else own
  is_first_link = not @has_opened_link
  @has_opened_link = true
  if linked is some(found) {
    // The calls keep their ids when the address has only followed a change.
    if text != link.encode(next.sheet) {
      // The address lags after a burst of Undos, and a reload then mustn't lose what they undid.
      if is_first_link and next.can_redo() and was_reloaded() {
        next.show_keeping_redo(found)
      } else {
        next.show(found)
      }
    }

    adopt(next)
  } else {
    toasts.show("That link doesn't hold a whole dance.", kind: :warning)
    publish(next)
  }
}

fn was_reloaded() -> Bool {
  loads = window.performance.get_entries_by_type("navigation")
  loads.any(load => load.as<PerformanceNavigationTiming>()?.type is some(:reload))
}

task open_links {
  restart on router.fragment()

  open_link()
}

// Coming back to a page that was frozen opens its link again, though its address hasn't changed.
task open_link_on_waking {
  window.on_pageshow(event => if event.persisted { open_link() })
}
