// The week that can be carried on, which the browser keeps as the morning that it has got to.
//
// There's one save, and all tabs share it. Four things here stand for it, and they usually agree:
// - `in_storage()` is what the browser really holds at this moment.
// - `slot` is this tab's copy. It has a newer morning if storage was too full to save that, so the
//   week can still go on in this tab. It has an older one if the save has been damaged since, or if
//   this tab hasn't heard of another's write.
// - `offered` is what "Carry on the week" would begin. It's the slot's, unless the save is damaged.
// - `own` is the last save that this tab's week wrote or was carried on from. A week that ends may
//   remove that one, and no other.
import storage
import ./rules/morning { Morning, read_morning }

const key = "never-the-top-orange.week"

// The slot holds null when there's no week, which isn't a damaged one.
fn read_slot(text: Str) -> Morning?? {
  found: Morning? = if text == "null" { none } else { try read_morning(text) }
  some(found)
}

live slot = storage.slot<Morning?>(key, none, from_text: read_slot)

// After damage, the slot's morning may be of a week that has ended.
pub live offered = if @slot.is_unreadable { none } else { @slot.value }

// Whether a save has been dropped, with no week saved since.
var was_dropped = false
pub live is_lost = @was_dropped or @slot.is_unreadable

// This runs only as the page opens, so that another tab can't drop a save with nobody looking.
task drop_unreadable {
  if not @slot.is_unreadable { return }
  @was_dropped = true
  _ = Storage.set(:local, key, none)
}

var own: Morning? = none

fn in_storage() -> Morning? { read_morning(try Storage.get(:local, key)) }

// Saves the first morning of a new week, which has no save of its own until that succeeds.
pub fn start(monday: Morning) {
  @own = none
  save(monday)
}

pub fn save(take morning: Morning) {
  @was_dropped = false

  // A slot doesn't write the value that it already has, even over text that's since been damaged.
  if @slot.is_unreadable and @slot.value == morning { @slot.set(none) }
  @slot.set(morning)
  if not @slot.has_failed { @own = morning }
}

// Takes the save as this week's own, if it's of this morning. When storage was too full to save the
// morning, only the slot has it, and what's in storage may be another week's.
pub fn adopt(morning: Morning) {
  if in_storage() is some(found) and found == morning { @own = found }
}

// Removes the save of a week that has ended, unless another has taken its place. Either way, the
// slot forgets any morning of that week that storage was too full to save.
pub fn remove_own() {
  @slot.read_again()
  if @slot.is_unreadable { return }
  found = in_storage()
  left = if found == @own { none } else { found }
  if @slot.value != left { @slot.set(left) }
}
