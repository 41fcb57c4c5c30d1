// Every kind of change that a caller can make. The tests of starting again, of the offers and of
// Undo all go through this list, so a new kind is added just here.
import test_tabs { BrowserTab, css }

// First Steps is picked as well as another ready-made dance, since it may be showing already.
pub type Change =
  | call
  | remove
  | reorder
  | clear
  | left_feet
  | no_left_feet
  | guests
  | tune
  | first_steps
  | ready_made
  | link
  | undo
  | redo

// A new tune is the only change that keeps the figures, the guests and the left feet.
pub const changes_of_dance = Change.all.filter(change => change is not :tune)

const last_call = ".calls > li:last-child"

// With too few figures to remove, reorder or clear, it does nothing.
pub fn make(change: Change, tab: BrowserTab) {
  match change {
    :call => tab.press_in("Call Mirror", "enter")
    :remove => if tab.count(css(".call")) > 0 {
      tab.click(css("{last_call} [aria-label^='Remove ']"))
    }
    :reorder => if tab.count(css(".call")) > 1 {
      tab.press_in(css("{last_call} [aria-label^='Move ']"), "space")
      for key in ["left", "space"] { tab.press(key) }
    }
    :clear => if tab.is_enabled("Clear") { tab.click("Clear") }
    :left_feet => tab.click(css(".choice", showing: "Dev"))
    :no_left_feet => tab.click(css(".choice", showing: "Nobody"))
    :guests => tab.type("Guests", "10")
    :tune => tab.type("Tune", "Do re mi")
    :first_steps => try_dance(tab, "First Steps")
    :ready_made => try_dance(tab, "The Bell Ringers' Braid")
    :link => tab.visit("/#8.hill.nobody.star")
    :undo => tab.click("Undo")
    :redo => tab.click("Redo")
  }
}

fn try_dance(tab: BrowserTab, title: Str) {
  tab.click("Try a dance")
  tab.click(title)
}

// Keeps the dance that's showing, but gives Redo something to bring back.
pub fn prepare_redo(tab: BrowserTab) {
  for change in [Change.clear, :undo] { make(change, tab) }
}
