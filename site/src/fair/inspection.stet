// The rules of drawings. The tools keep them as they go, and a drawing from a link or from the
// device has to pass them before it's opened. Lengths are in notches, so nothing here is rounded.
import ../rules/mesh { Junction, Lane }
import ./drawing { Drawing, Point, notches_in_a_track }

// Farther than this from the middle of the field, places are too coarse for the tools.
const edge_of_field = 65_536 * notches_in_a_track

// These three are looser than the tools' distances, to allow for rounding: 0.6 of a track between
// junctions, 0.28 between a junction and a track, which Dodgems needs, and 8 for a track's length.
// In a drawing that was more cramped or stretched, a beat or a stroke could take minutes.
const spacing_in_notches = 77
const clearance_in_notches = 36
const longest_in_notches = 8 * notches_in_a_track

const cell_size = 2 * notches_in_a_track

// Every track, ring and tent is at junctions that are there, and no two buildings share one.
pub spec fn is_well_founded(drawn: Drawing) -> Bool {
  (every track in drawn.tracks { 0 <= track.from < track.to < drawn.points.size })
    and are_apart(drawn.rings.values() + drawn.tents, drawn.points.size)
}

spec fn are_apart(junctions: [Junction], count: Int) -> Bool {
  every k, junction in junctions {
    0 <= junction < count and every earlier in 0..k { junctions[earlier] != junction }
  }
}

pub fn keeps_the_rules(drawn: Drawing) -> Bool {
  claim if result { is_well_founded(drawn) }

  drawn.points.all(is_on_the_field)
    and drawn.tracks.all(track => is_a_track(drawn, track))
    and has_room_for_buildings(drawn)
    and nothing_overlaps(drawn)
}

fn is_on_the_field(point: Point) -> Bool {
  -edge_of_field <= point.x <= edge_of_field and -edge_of_field <= point.y <= edge_of_field
}

fn is_a_track(drawn: Drawing, track: Lane) -> Bool {
  0 <= track.from < track.to < drawn.points.size
    and distance_squared(drawn.points[track.from], drawn.points[track.to])
      <= longest_in_notches * longest_in_notches
}

// Each ring and each tent has a junction to itself.
fn has_room_for_buildings(drawn: Drawing) -> Bool {
  claim if result {
    are_apart(drawn.rings.values() + drawn.tents, drawn.points.size)
  }

  var taken = Set<Junction>()
  for junction in drawn.rings.values() + drawn.tents {
    if not (0 <= junction < drawn.points.size) or taken.has(junction) { return false }
    taken.add(junction)
  }

  true
}

// Only pieces that share a cell of a grid are compared. This stops at the first clash, so no cell
// gets crowded. A junction is a piece that has both of its ends in one place.
fn nothing_overlaps(drawn: Drawing) -> Bool {
  junctions = List.filled_by(drawn.points.size, it => Lane { from: it, to: it })
  var grid = Map<Int, List<Lane>>()
  for piece in junctions + drawn.tracks {
    for cell in cells_near(drawn.points[piece.from], drawn.points[piece.to]) {
      edit earlier = grid.get_or_insert(cell, [])
      if earlier.any(other => clashes(drawn.points, other, piece)) { return false }
      earlier.push(piece)
    }
  }

  true
}

// Two pieces that are closer than the spacing have one of these in common.
fn cells_near(a: Point, b: Point) -> List<Int> {
  margin = spacing_in_notches.ceil_div(2)
  var cells = List<Int>()
  for row in cell_of(min(a.y, b.y) - margin)..=cell_of(max(a.y, b.y) + margin) {
    for column in cell_of(min(a.x, b.x) - margin)..=cell_of(max(a.x, b.x) + margin) {
      cells.push(row * edge_of_field + column)
    }
  }

  cells
}

fn cell_of(place: Int) -> Int { place.floor_div(cell_size) }

// The junctions come first, so if `later` is one, both are.
fn clashes(points: [Point], earlier: Lane, later: Lane) -> Bool {
  (a, b, c, d) = (points[earlier.from], points[earlier.to], points[later.from], points[later.to])
  if later.from == later.to {
    return distance_squared(a, c) < spacing_in_notches * spacing_in_notches
  }

  if earlier.from == earlier.to { return not later.has_end(earlier.from) and brushes(c, d, a) }
  earlier == later or (straddles(a, b, c, d) and straddles(c, d, a, b))
}

// Whether a track passes too close to a junction. Beyond its ends, the spacing sees to that.
fn brushes(start: Point, end: Point, junction: Point) -> Bool {
  along = (end.x - start.x) * (junction.x - start.x) + (end.y - start.y) * (junction.y - start.y)
  (aside, length_squared) = (side_of(start, end, junction), distance_squared(start, end))
  0 <= along <= length_squared
    and aside * aside < clearance_in_notches * clearance_in_notches * length_squared
}

// Whether a and b are on opposite sides of a line, and neither is on it.
fn straddles(a: Point, b: Point, start: Point, end: Point) -> Bool {
  side_of(start, end, a) * side_of(start, end, b) < 0
}

// How far a point is to the right of a line, times that line's length.
fn side_of(start: Point, end: Point, point: Point) -> Int {
  (end.x - start.x) * (point.y - start.y) - (end.y - start.y) * (point.x - start.x)
}

fn distance_squared(a: Point, b: Point) -> Int {
  (a.x - b.x) * (a.x - b.x) + (a.y - b.y) * (a.y - b.y)
}
