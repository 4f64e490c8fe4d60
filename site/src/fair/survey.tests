// Makes up strokes, and measures a plan as it's drawn. This shares no geometry with the tools.
import random { Rng }
import shading { Vec2, direction, vec2 }
import ../rules/mesh { Junction, Lane }
import ./plan { Plan }
import ./tools { Stroke, Tool }

// The sizes that scene/tracks.stet draws, from the middle to the edge.
const junction_radius: F32 = 0.19
const track_radius: F32 = 0.139

// How far a place is from the line between two others.
pub fn gap(place: Vec2, start: Vec2, end: Vec2) -> F32 {
  if (place - start).dot(end - start) <= 0 { return (place - start).length() }
  if (place - end).dot(start - end) <= 0 { return (place - end).length() }
  (place - start).cross(end - start).abs() / (end - start).length()
}

// How near the line from a to b comes to the one from c to d, which is 0 if they cross.
fn gap_between(a: Vec2, b: Vec2, c: Vec2, d: Vec2) -> F32 {
  slant = (b - a).cross(d - c)
  (along, across) = ((c - a).cross(d - c) / slant, (c - a).cross(b - a) / slant)
  if slant.abs() > 0.001 and 0 <= along <= 1 and 0 <= across <= 1 { return 0 }
  min(min(gap(a, c, d), gap(b, c, d)), min(gap(c, a, b), gap(d, a, b)))
}

fn ends_at(track: Lane, junction: Junction) -> Bool {
  track.from == junction or track.to == junction
}

// The tracks that a hand passes over, as it goes straight from one place to another.
pub fn tracks_under(ground: Plan, from: Vec2, to: Vec2) -> List<Lane> {
  ground.tracks().filter(track => {
    gap_between(ground.spots[track.from], ground.spots[track.to], from, to) <= track_radius
  })
}

// Whatever is drawn on top of something that it isn't joined to.
pub type Overlap = tracks(Lane, Lane) | junctions(Junction, Junction) | run_over(Junction, Lane)

pub fn overlaps(ground: Plan) -> List<Overlap> {
  (spots, junctions, tracks) = (ground.spots, ground.junctions(), ground.tracks())
  var found = List<Overlap>()
  for k, a in tracks {
    for b in tracks[..k] {
      if ends_at(a, b.from) or ends_at(a, b.to) { continue }
      apart = gap_between(spots[a.from], spots[a.to], spots[b.from], spots[b.to])
      if apart < 2 * track_radius { found.push(:tracks(a, b)) }
    }
  }

  for k, a in junctions {
    for b in junctions[..k] {
      if (spots[a] - spots[b]).length() < 2 * junction_radius { found.push(:junctions(a, b)) }
    }

    for track in tracks {
      apart = gap(spots[a], spots[track.from], spots[track.to])
      if apart < junction_radius and not ends_at(track, a) { found.push(:run_over(a, track)) }
    }
  }

  found
}

// Whether two plans have the same tracks, rings and tents, to within a hundredth of a track.
pub fn is_same_drawing(a: Plan, b: Plan) -> Bool {
  (ours, theirs) = (a.junctions(), b.junctions())
  var twins = Map<Junction, Junction>()
  for junction in ours {
    twins[junction] =
      theirs.first_where(it => (b.spots[it] - a.spots[junction]).length() <= 0.01) else return false
  }

  ours.size == theirs.size
    and a.tracks().size == b.tracks().size
    and a.tracks().all(track => b.mesh.has(Lane { from: twins[track.from], to: twins[track.to] }))
    and a.tents.map(tent => twins[tent]).sorted() == b.tents.sorted()
    and a.rings.size == b.rings.size
    and a.rings.all((ring, junction) => b.rings.get(ring) == twins[junction])
}

// A stroke along a path, which hasn't been lifted yet.
pub fn drag_along(edit ground: Plan, tool: Tool, path: [Vec2]) -> Stroke {
  var stroke = Stroke.begin(tool, path[0], edit ground)
  for k in 1..path.size { stroke.drag(path[k - 1], path[k], edit ground) }
  stroke
}

// A whole stroke. As on the page, a drag is finished where it's lifted, and a still press isn't.
pub fn draw(edit ground: Plan, tool: Tool, path: [Vec2]) -> ignorable Stroke {
  stroke = drag_along(edit ground, tool, path)
  if path.size > 1 { stroke.finish(path[path.size - 1], edit ground) }
  stroke
}

// Some strokes of every tool, around a place on the field.
pub fn doodle(edit ground: Plan, edit rng: Rng, center: Vec2) {
  for _ in 0..rng.between(0, 14) {
    tool =
      rng.choice([Tool.track, :track, :track, :ring, :tent, :erase]) else panic("there are six")
    path = scribble(edit rng, vec2(4, 3)).map(at => at + center)
    draw(edit ground, tool, if tool == :track { path[..] } else { path[..rng.between(1, 2)] })
  }
}

// A hand's path within `room` of the middle of the field. It's a line, a zigzag or a loop.
pub fn scribble(edit rng: Rng, room: Vec2) -> List<Vec2> {
  var path: List<Vec2> = [anywhere(edit rng, room)]
  if rng.chance(0.6) {
    for _ in 0..rng.between(1, 4) { path.push(anywhere(edit rng, room)) }
    return path
  }

  (stride, bend) = (F32(0.1 + rng.float()), F32(0.2 + rng.float() * 0.5))
  var angle = F32(rng.float() * 7)
  for k in 0..rng.between(10, 40) {
    path.push((path[k] + direction(angle) * stride).max(-room).min(room))
    angle += bend * F32(0.5 + rng.float())
  }

  path
}

pub fn anywhere(edit rng: Rng, room: Vec2) -> Vec2 {
  (vec2(F32(rng.float()), F32(rng.float())) * 2 - 1).times(room)
}
