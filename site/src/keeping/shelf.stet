// What the device keeps. Each drawing has a key to itself, so a save that fails, a text that's
// damaged or another tab's save can't touch the rest.
import browser
import storage
import ./code
import ./names

// Opening a drawing that's much larger would hold up the page for many seconds.
pub const most_junctions = 20_000

const prefix = "fairground/"
const last_key = "{prefix}last"
const named_prefix = "{prefix}named/"

// Two tabs that save at once may go over the room, but only tampering could make this many.
const most_listed = 10 * names.most_fairgrounds

pub data Saved { key name: Text, drawing: Text }
pub type Outcome = saved | refused(names.Verdict) | failed

// What this tab last saw on the device. The menu lists both, and the Undo button follows `last`.
// Whatever opens or changes a drawing asks the device afresh.
pub var last = fetch_last()
pub var named = fetch_all()

// The last drawing that the device held on to, when it wouldn't keep a newer one of this tab's.
var outdated: Text? = none

live other_tabs = storage.watch(prefix, on.outside_change: look_again())

pub fn look_again() { (@last, @named) = (fetch_last(), fetch_all()) }

pub fn fetch_last() -> Text? { Storage.get(:local, last_key) }

// The last drawing on the device, unless this tab has made a newer one that wasn't kept.
pub fn fetch_newest() -> Text? {
  found = fetch_last()
  if found == @outdated { none } else { found }
}

pub fn fetch(name: Str) -> Text? { Storage.get(:local, named_prefix + name) }

pub fn fetch_names() -> List<Text> {
  var found = Storage.keys(:local).filter_map(key => Text(try key.strip_prefix(named_prefix)))
  found.retain(names.is_name)
  found.truncate(most_listed)
  alphabet = Collator(navigator.language)
  found.sort_with((a, b) => alphabet.compare(a, b) < 0)
  found
}

fn fetch_all() -> List<Saved> {
  fetch_names().filter_map(name => Saved { name, drawing: try fetch(name) })
}

// Returns whether it was kept.
pub fn keep_last(drawing: Str) -> Bool {
  claim before Storage.set(_, key, text) { key == "fairground/last" and text == drawing }

  is_kept = would_open(drawing) and write(last_key, drawing)
  @outdated = if is_kept { none } else { fetch_last() }
  is_kept
}

pub fn save(name: Str, drawing: Str, is_replacing: Bool = false) -> Outcome {
  claim before Storage.set(_, key, text) { key == "fairground/named/" + name and text == drawing }
  claim before Storage.set(_, _, _) {
    last fetch_names() returned saved
      and if saved.has(name) { is_replacing } else { saved.size < 20 }
  }

  verdict = names.judge(name, fetch_names())
  if verdict != :new and not (verdict == :taken and is_replacing) { return :refused(verdict) }
  if would_open(drawing) and write(named_prefix + name, drawing) { :saved } else { :failed }
}

// Returns whether it's gone.
pub fn delete(name: Str) -> Bool {
  claim before Storage.set(_, key, _) { key == "fairground/named/" + name }

  write(named_prefix + name, none)
}

fn write(key: Str, text: Str?) -> Bool {
  is_written = Storage.set(:local, key, text)
  look_again()
  is_written
}

// A drawing that opens is never replaced by one that wouldn't.
fn would_open(drawing: Str) -> Bool {
  _ = code.read(drawing, most_junctions) catch _ { return false }
  true
}
