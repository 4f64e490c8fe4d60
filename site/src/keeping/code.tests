import random
import shading { vec2 }
import ../fair/plan { Plan }
import ../fair/survey { anywhere, doodle, is_same_drawing, overlaps }
import ../scene/show { Show }
import ./samples { crossed_tracks, crossroads, grid }

test "whatever is drawn is read back as it was written" (seed: u32) {
  var ground = Plan(), rng = random.new(seed)
  doodle(edit ground, edit rng, anywhere(edit rng, vec2(1, 1) * each(5, 65_000)))
  expect read(write(Drawing.of(ground)), 2000) == Drawing.of(ground)
}

test "a code of the first version still opens" {
  code = "AiK3AqUHAgIAjAICAgCMAgICAI4CAgilB4ABAgKMAgACAooCAAICjAIABAIOigIAAgKMAgACAowCAAICigIAAgK"
    + "MAgACAooCAAC9C_4BAgIAjgICAgCMAgAaAQEBAQIA8ef2255b"
  ground = read(code, 2000).plan()
  expect ground.tracks().size == 16 and ground.junctions().size == 17
  expect is_same_drawing(ground, crossroads())

  // Rings are told apart by their order.
  expect Ring.all.map(ring => ring.name) == ["lagoon", "lemon", "mint", "violet", "cobalt"]
}

test "a code that's cut short or run on, or has any one character changed, is refused" {
  code = write(Drawing.of(crossroads()))
  expect read("{code}0", 2000) fails :garbled
  for at in 0..code.size {
    expect read(code[..at], 2000) fails :garbled
    for other in "ABCDEFGHIJKLMNOPQRSTUVWXYZabcdefghijklmnopqrstuvwxyz0123456789-_=%é ".chars {
      changed = "{code[..at]}{other}{code[at + 1..]}"
      if changed != code { expect read(changed, 2000) fails :garbled }
    }
  }
}

test "a well formed code is refused if it breaks a rule, or has too many junctions" {
  expect read(write(crossed_tracks()), 2000) fails :breaks_a_rule
  expect read(write(grid(2001)), 2000) fails :too_large
  expect read(write(grid(2000)), 2000) == grid(2000)
}

test "so is one of another version, or with counts and steps that can't be right" {
  most = Int.max_value()
  expect read(seal([1, 0, -1, -1, -1, -1, -1, 0]), 2000) == Drawing {}
  expect read(seal([2, 0, -1, -1, -1, -1, -1, 0]), 2000) fails :garbled
  expect read(seal([1, -1, -1, -1, -1, -1, -1, 0]), 2000) fails :garbled
  expect read(seal([1, 0, -1, -1, -1, -1, -1, 0, 0]), 2000) fails :garbled
  expect read(seal([1, 0, -1, -1, -1, -1, -1, most]), 2000) fails :garbled
  expect read(seal([1, 2, most, 0, 0, most, 0, 0, -1, -1, -1, -1, -1, 0]), 2000) fails :garbled
  expect read(seal([1, most]), 2000) fails :too_large
  expect read(seal([1, 1, 0, 0, most, 0, 0, 0, 0]), 2000) fails :breaks_a_rule
}

test "no text, and no numbers under a good checksum, make the reader panic" (
  text: Text,
  numbers: List<Int>,
) {
  expect read(text, 2000) fails :garbled
  _ = read(seal([version] + numbers), 2000) catch _ { return }
}

test "a code that's tampered with and sealed again is refused, or opens a sound fair" (
  at: u8,
  number: Int,
  small: i8,
) {
  var numbers = numbers_of(Drawing.of(crossroads()))
  numbers[at % numbers.size] = each(number, Int(small), Int(small) / 8)
  drawn = read(seal(numbers), 2000) catch _ { return }
  expect overlaps(Show(drawn.plan()).fair.plan) == []
}
