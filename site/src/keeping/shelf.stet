// What the device keeps. Each drawing has a key to itself, so a save that fails, a text that's
// damaged or another tab's save can't touch the rest.
import storage
import ./code

// Opening a drawing that's much larger would hold up the page for many seconds.
pub const most_junctions = 20_000

const prefix = "fairground/"
const last_key = "{prefix}last"

// This is for the menu to list. Whatever opens or changes a drawing asks the device afresh.
pub var last = fetch_last()

live other_tabs = storage.watch(prefix, on.outside_change: look_again())

fn look_again() { @last = fetch_last() }

pub fn fetch_last() -> Text? { Storage.get(:local, last_key) }

// Returns whether it was kept.
pub fn keep_last(drawing: Str) -> Bool {
  is_kept = would_open(drawing) and Storage.set(:local, last_key, drawing)
  look_again()
  is_kept
}

// A drawing that opens is never replaced by one that wouldn't.
fn would_open(drawing: Str) -> Bool {
  _ = code.read(drawing, most_junctions) catch _ { return false }
  true
}
