// The Fairground menu, and the opening of what it lists.
import widgets/toasts
import ../fair/layouts { Layout }
import ../session { Session }
import ../undo { Origin }
import ./shelf { Saved }

const named_entry = "named/"

// Codes that wouldn't open. Their entries are disabled, or the arrow keys couldn't get past them.
var unreadable = Set<Text>()

// The page watches this, since a choice may leave all else as it is.
pub var times_chosen = 0

// Returns false if there's none, or it can't be opened.
pub fn open_last(edit visit: Session) -> ignorable Bool {
  shelf.fetch_last() is some(drawing) and open_kept(edit visit, :last, drawing, "Your last drawing")
}

fn open_kept(edit visit: Session, origin: Origin, drawing: Str, title: Str) -> ignorable Bool {
  visit.open_code(origin, drawing, shelf.most_junctions) catch _ {
    @unreadable.add(drawing)
    toasts.show("{title} can't be opened.", kind: :error, duration: 10s)
    return false
  }

  true
}

pub fn choose(edit visit: Session, entry: Str) {
  @times_chosen += 1
  if Layout.from_name(entry) is some(layout) { return visit.open(layout) }
  if entry.strip_prefix(named_entry) is some(name) {
    open_kept(edit visit, :named(name), shelf.fetch(name) else "", "“{name}”")
  } else {
    open_last(edit visit)
  }
}

// An entry that's shown can't be chosen again. So one that's kept is shown only while it's just
// what's on the field, and otherwise this is "".
fn entry_for(origin: Origin, drawing: Text?, last: Text?, named: [Saved]) -> Text {
  match origin {
    :ready_made(layout) => layout.name
    :named(name) if named.any(it => it.name == name and it.drawing == drawing) => named_entry + name
    else => if drawing == last { "last" } else { "" }
  }
}

pub view FairgroundMenu(origin: Origin, drawing: Text?, on.choose: Text) {
  live shown = entry_for(origin, drawing, shelf.last, shelf.named)

  <select aria-label="Fairground" value={@shown} on.change={on.choose(value)}>
    if @shown == "" { <option value="" disabled>"This drawing"</option> }
    if shelf.last is some(kept) {
      <option value="last" disabled={@unreadable.has(kept)}>"Last drawing"</option>
    }
    <optgroup label="Ready-made">
      for layout in Layout.all {
        <option value={layout.name}>{layout.title}</option>
      }
    </optgroup>
    if not shelf.named.is_empty() {
      <optgroup label="Yours">
        for saved in shelf.named {
          <option value={named_entry + saved.name} disabled={@unreadable.has(saved.drawing)}>
            {saved.name}
          </option>
        }
      </optgroup>
    }
  </select>
}
