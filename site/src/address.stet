// The page's address, which holds the link of the dance that's showing.
import browser
import router
import ./link
import ./repertoire
import ./sheet { Sheet }
import ./trail { Trail }

// The page is first drawn with this, and it never changes.
pub var sheet_at_load = linked_sheet() else repertoire.first_steps

pub fn set(sheet: Sheet) { router.replace("#{link.encode(sheet)}") }

// What the address holds, compared with the dance that this tab last showed. `open_address` in
// caller.stet says what each does to Undo, Redo and the address.
pub type Arrival = same_dance | link(Sheet) | lagging_reload(Sheet) | damaged_link

pub fn arrival(known: Trail, is_new_load: Bool) -> Arrival {
  linked = linked_sheet() else return :damaged_link
  if router.fragment() == link.encode(known.sheet) { return :same_dance }
  if is_new_load and known.can_redo() and was_reloaded() { return :lagging_reload(linked) }
  :link(linked)
}

// Returns none if the link is damaged. An address with no link stands for First Steps.
fn linked_sheet() -> Sheet? {
  text = router.fragment()
  if text.is_empty() { repertoire.first_steps } else { link.decode(text) }
}

fn was_reloaded() -> Bool {
  loads = window.performance.get_entries_by_type("navigation")
  loads.any(load => load.as<PerformanceNavigationTiming>()?.type is some(:reload))
}
