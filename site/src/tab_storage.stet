// Keeps this tab's trail from one load of the page to the next. A browser may freeze a load that's
// left and wake it at Back, so a tab can have several.
import browser
import ./trail { Trail }

const key = "undo"

// This is what the storage held after this load last saved.
var left_there: Text? = none

pub fn save(trail: Trail) {
  // An older trail would make Undo skip a dance after a reload, so it mustn't stay.
  if not Storage.set(:session, key, trail.encode()) { _ = Storage.set(:session, key, none) }
  @left_there = Storage.get(:session, key)
}

// Returns the trail, if another load was the last to save one.
pub fn take_over() -> Trail? {
  text = try Storage.get(:session, key)
  if text == @left_there { return none }
  BroadcastChannel(key).post_message("taken over")
  Trail.decode(text)
}

// Chromium would wake a frozen load with its old copy of the storage, and later steps would be
// lost. But it discards one that's sent a message, and Back then loads the page afresh.
task listen_while_frozen {
  _ = await window.next_pagehide()

  // A browser that allows no storage may refuse a channel too, and has no steps to lose.
  channel = BroadcastChannel(key) catch _ { return }
  channel.on_message(_ => {})
}
