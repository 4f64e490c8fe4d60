// A drawing in an address. It goes in the fragment, which no server sees or limits.
import ./code

pub const most_junctions = 2000

const marker = "drawing-"

// It fails if the page at the other end would refuse the drawing.
pub fn to_drawing(page: Str, drawing: Str) -> Text fails code.Refusal {
  _ = code.read(drawing, most_junctions)
  "{page}#{marker}{drawing}"
}

// The page has no other use for a fragment, so any that it's given was meant as a link.
pub fn drawing_in(address: Str) -> Str? {
  fragment = try address.cut('#').1
  if fragment.is_empty() { return none }
  fragment.strip_prefix(marker) else ""
}

expect drawing_in(each("/", "/?from=drawing-abc", "/#")) is none
expect drawing_in("/?from=mail#drawing-abc") == "abc"
expect drawing_in(each("/#draw", "/#drawing-", "/#abc")) == ""
