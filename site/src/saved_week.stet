// The week that can be carried on, which the browser keeps.
import storage
import ./rules/morning { Morning, read_morning }

const key = "never-the-top-orange.week"

// The slot holds null when there's no week, which isn't a damaged one.
fn read_slot(text: Str) -> Morning?? {
  found: Morning? = if text == "null" { none } else { try read_morning(text) }
  some(found)
}

live slot = storage.slot<Morning?>(key, none, from_text: read_slot)
pub live latest = @slot.value

// Whether a save has been dropped, with no week saved since.
var was_dropped = false
pub live is_lost = @was_dropped or @slot.is_unreadable

// This runs only as the page opens, so that another tab can't drop a save with nobody looking.
task drop_unreadable {
  if not @slot.is_unreadable { return }
  @was_dropped = true
  _ = Storage.set(:local, key, none)
}

pub fn keep(take morning: Morning?) {
  @was_dropped = false
  @slot.set(morning)
}
