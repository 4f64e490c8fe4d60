// A drawing as text, for a link or for the device. It's a list of varints in base64, and then a
// checksum of that in hex. Links that are out there have to go on opening, so a change to the
// format needs a new `version`, and a reader for each.
import codec
import crc
import cursor { Cursor }
import leb128
import ../fair/drawing { Drawing, Point }
import ../fair/inspection { is_well_founded, keeps_the_rules }
import ../rules/mesh { Lane }
import ../rules/rider { Ring }

const version = 1
const no_junction = -1
const checksum_size = 8

pub type Refusal = garbled | too_large | breaks_a_rule

pub fn write(drawn: Drawing) -> Text { seal(numbers_of(drawn)) }

pub fn read(code: Str, most_junctions: Int) -> Drawing fails Refusal {
  claim if succeeds {
    result.points.size <= most_junctions and is_well_founded(result)
  }

  body = unseal(code) else fail :garbled
  drawn = parse(body, most_junctions) catch cursor.Error(_) { fail :garbled }
  if not keeps_the_rules(drawn) { fail :breaks_a_rule }
  drawn
}

// Places and junctions are written as steps from the ones before, since those are small.
fn numbers_of(drawn: Drawing) -> List<Int> {
  var ends = List.filled(drawn.points.size, List<Int>())
  for track in drawn.tracks { ends[track.from].push(track.to) }

  var numbers: List<Int> = [version, drawn.points.size], before = Point { x: 0, y: 0 }
  for junction, point in drawn.points {
    numbers.extend([point.x - before.x, point.y - before.y, ends[junction].size])
    for end in ends[junction] { numbers.push(end - junction) }
    before = point
  }

  for ring in Ring.all { numbers.push(drawn.rings.get(ring) else no_junction) }
  numbers.push(drawn.tents.size)
  numbers + drawn.tents
}

fn parse(body: [u8], most_junctions: Int) -> Drawing {
  var input = cursor.new(body), drawn = Drawing {}, point = Point { x: 0, y: 0 }
  if input.zigzag_varint() != version { fail Refusal.garbled }
  count = read_count(edit input)
  if count > most_junctions { fail Refusal.too_large }
  for from in 0..count {
    point = Point { x: step_from(point.x, edit input), y: step_from(point.y, edit input) }
    drawn.points.push(point)
    for _ in 0..read_count(edit input) {
      drawn.tracks.push(Lane { from, to: step_from(from, edit input) })

      // With three tracks for each junction, some have to cross.
      if drawn.tracks.size > 3 * count { fail Refusal.breaks_a_rule }
    }
  }

  for ring in Ring.all {
    junction = input.zigzag_varint()
    if junction != no_junction { drawn.rings[ring] = junction }
  }

  for _ in 0..read_count(edit input) { drawn.tents.push(input.zigzag_varint()) }
  if not input.is_at_end() { fail Refusal.garbled }
  drawn
}

fn read_count(edit input: Cursor) -> Int {
  count = input.zigzag_varint()
  if count < 0 { fail Refusal.garbled }
  count
}

fn step_from(start: Int, edit input: Cursor) -> Int {
  start.checked_add(input.zigzag_varint()) else fail Refusal.garbled
}

fn seal(numbers: [Int]) -> Text {
  var body = List<u8>()
  for number in numbers { leb128.put_zigzag(edit body, number) }
  text = codec.base64_url(body)
  text + checksum(text)
}

fn unseal(code: [u8]) -> List<u8>? {
  if code.size < checksum_size { return none }
  text = code[..code.size - checksum_size]
  if code[text.size..] != checksum(text).bytes { return none }
  codec.from_base64_exact(text, codec.base64_url_safe)
}

fn checksum(text: [u8]) -> Text { crc.crc32(0, text).hex(checksum_size) }
