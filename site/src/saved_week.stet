// The week that can be carried on, which the browser keeps.
import storage
import ./rules/morning { Morning, read_morning }

const key = "never-the-top-orange.week"

// The slot holds null when there's no week, which isn't a damaged one.
fn read_slot(text: Str) -> Morning?? {
  found: Morning? = if text == "null" { none } else { try read_morning(text) }
  some(found)
}

live slot = storage.slot<Morning?>(key, none, from_text: read_slot)

// If the save is damaged while the page is open, the slot's value may be of a week that has ended.
pub live latest = if @slot.is_unreadable { none } else { @slot.value }

// Whether a save has been dropped, with no week saved since.
var was_dropped = false
pub live is_lost = @was_dropped or @slot.is_unreadable

// This runs only as the page opens, so that another tab can't drop a save with nobody looking.
task drop_unreadable {
  if not @slot.is_unreadable { return }
  @was_dropped = true
  _ = Storage.set(:local, key, none)
}

// The last save that this tab's week made, or was carried on from.
var own: Morning? = none

// What the browser holds now. The slot's value may instead be one that it failed to save.
fn stored() -> Morning? { read_morning(try Storage.get(:local, key)) }

pub fn start(monday: Morning) {
  @own = none
  keep(monday)
}

pub fn keep(take morning: Morning) {
  @was_dropped = false

  // A slot doesn't write the value that it already has, even over text that's since been damaged.
  if @slot.is_unreadable and @slot.value == morning { @slot.set(none) }
  @slot.set(morning)
  if not @slot.has_failed { @own = morning }
}

// Takes the save as this week's own, unless it's being carried on from a morning that didn't fit.
pub fn adopt(morning: Morning) {
  if stored() is some(found) and found == morning { @own = found }
}

// Removes the save of a week that has ended, unless another has taken its place. A morning that it
// failed to save goes either way.
pub fn remove_own() {
  @slot.read_again()
  if @slot.is_unreadable { return }
  found = stored()
  left = if found == @own { none } else { found }
  if @slot.value != left { @slot.set(left) }
}
