// Which names a fairground may be saved under.
import unicode

pub const most_characters = 40
pub const most_fairgrounds = 20

// A character is what a reader takes for one, and that can be any number of bytes. No emoji has
// over 35.
const most_bytes = most_characters * 100

pub type Verdict = new | taken | blank | too_long | no_room

pub fn tidy(typed: Str) -> Text { unicode.trim(typed) }

pub fn is_name(name: Str) -> Bool { tidy(name) == name and judge(name, []) == :new }

pub fn judge(name: Str, saved: [Text]) -> Verdict {
  spec fits = name != "" and name.size <= 4000 and unicode.grapheme_count(name) <= 40
  claim (result == :new) == (fits and not saved.has(name) and saved.size < 20)
  claim (result == :taken) == (fits and saved.has(name))

  if name.is_empty() { return :blank }
  if name.size > most_bytes or unicode.grapheme_count(name) > most_characters { return :too_long }
  if saved.has(name) { return :taken }
  if saved.size >= most_fairgrounds { :no_room } else { :new }
}

expect tidy(" \t Big  loop\u{a0}\u{3000}") == "Big  loop"
expect judge(tidy("   "), []) == :blank
expect judge(each("x", "é", "e\u{301}", "🎡", "👩‍👩‍👧").repeat(40), []) == :new
expect judge(each("x", "é", "🎡").repeat(41), []) == :too_long
expect judge("e" + "\u{301}".repeat(5000), []) == :too_long
expect judge("loop", ["Loop"]) == :new
