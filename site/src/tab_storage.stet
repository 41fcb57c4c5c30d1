// Keeps this tab's trail from one load of the page to the next.
import ./trail { Trail }

const key = "undo"

pub fn save(trail: Trail) {
  // An older trail would make Undo skip a dance after a reload, so it mustn't stay.
  if not Storage.set(:session, key, trail.encode()) { _ = Storage.set(:session, key, none) }
}

pub fn load() -> Trail? { Trail.decode(try Storage.get(:session, key)) }
