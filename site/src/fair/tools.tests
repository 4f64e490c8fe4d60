import random
import shading { direction, vec2 }
import ../rules/mesh { Lane }
import ./fair { Fair }
import ./layouts { Layout }
import ./sketches { island_of }
import ./survey { anywhere, draw, gap, overlaps, scribble, tracks_under }

fn straight_line() -> Plan {
  var plan = Plan()
  draw(edit plan, :track, [vec2(0, 0), vec2(5.4, 0)])
  plan
}

test "a drag lays a line of tracks, and one that crosses it joins it" {
  var plan = straight_line()
  expect plan.tracks().size == 5
  draw(edit plan, :track, [vec2(2.5, -3), vec2(2.5, 3)])
  draw(edit plan, :ring, [vec2(0, 0)])
  expect plan.junctions().all(junction => plan.course().distance(:lagoon, junction) is not none)
}

// Zoomed right out on a huge drawing, a track is one pixel long.
test "a hand that leaps 1,400 tracks in one move joins the line that it crosses" {
  var plan = straight_line()
  draw(edit plan, :track, [vec2(2.625, -3.15), vec2(2.625, 1396.85)])
  expect island_of(plan, 0).size == plan.junctions().size
}

test "a tent that's pitched on the middle of a long track goes to its end" {
  var plan = Plan()
  (left, right) = (plan.junction_at(vec2(0, 0)), plan.junction_at(vec2(2.2, 0)))
  plan.join(left, right)
  draw(edit plan, :tent, [vec2(1.15, 0)])
  expect plan.tents == [right]
}

test "a ring is carried by any tool but the eraser, which takes it away" {
  var plan = straight_line()
  draw(edit plan, :ring, [vec2(0, 0)])
  draw(edit plan, :track, [vec2(0, 0), vec2(3.1, 0.2)])
  expect plan.rings.get(:lagoon) == 3 and plan.tracks().size == 5
  draw(edit plan, :erase, [vec2(3.1, 0)])
  expect plan.rings.is_empty() and plan.tracks().size == 3
}

test "a sixth ring moves the closest of the five" {
  var plan = Layout.carousels.plan()
  draw(edit plan, :ring, [vec2(2, 0)])
  expect plan.ring_near(vec2(2, 0), 0.1) == :lagoon
}

test "the riders of a ring that's erased go to another" {
  var fair = Fair(Layout.carousels.plan())
  for _ in 0..40 { _ = fair.beat(4) }
  var plan = fair.plan
  draw(edit plan, :erase, [vec2(0, 0)])
  fair.rebuild(plan)
  expect fair.traffic.lifted_off > 0
  expect fair.beat(4).all(passage => passage.outcome != :lost and passage.rider.ring != :lagoon)
}

test "a swarm waits for spare exits, and all of it joins in the end" {
  var plan = straight_line()
  draw(edit plan, :ring, [vec2(0, 0)])
  var fair = Fair(plan)
  fair.call_swarm(vec2(5.2, 0))
  for _ in 0..100 { _ = fair.beat(0) }
  expect fair.traffic.won == 2 * 8
}

// ## Any strokes

// Lays a stroke, and checks each move of the hand. Tracks near that move have to join every track
// that it passed over, the stroke's own included, to where the stroke was and to where it now is.
fn expect_stroke_to_join(edit plan: Plan, path: [Vec2]) {
  var stroke = Stroke.begin(:track, path[0], edit plan)
  for k in 1..path.size {
    (from, to) = (path[k - 1], path[k])
    var met = tracks_under(plan, from, to).map(track => track.from)
    if stroke is :laying(end) { met.push(end) }
    stroke.drag(from, to, edit plan)
    :laying(end) = stroke else continue
    near = plan.junctions().filter(junction => gap(plan.spots[junction], from, to) < 3)
    joined = joined_by_way_of(plan, near, end)
    expect met.filter(junction => not joined.has(junction)) == []
  }

  stroke.finish(path[path.size - 1], edit plan)
}

fn joined_by_way_of(plan: Plan, allowed: [Junction], start: Junction) -> List<Junction> {
  var found: List<Junction> = [start], done = 0
  while done < found.size {
    for lane in plan.mesh.exits(found[done]) {
      if allowed.has(lane.to) and not found.has(lane.to) { found.push(lane.to) }
    }

    done += 1
  }

  found
}

// The other tools leave loose ends, and junctions that have only a ring or a tent.
fn meddle(edit plan: Plan, edit rng: random.Rng, room: Vec2) {
  tool = rng.choice([Tool.ring, :tent, :erase]) else panic("there are three")
  draw(edit plan, tool, [anywhere(edit rng, room), anywhere(edit rng, room)])
}

test "whatever is drawn, a stroke joins the tracks that it meets, and nothing overlaps" (
  seed: u32,
) {
  var plan = Plan(), rng = random.new(seed)
  room = vec2(F32(rng.between(2, 6)), 3)
  for _ in 0..12 {
    if rng.chance(0.3) { meddle(edit plan, edit rng, room) }
    expect_stroke_to_join(edit plan, scribble(edit rng, room))
    expect overlaps(plan) == []
  }
}

// Points of a grid line up exactly, as random ones never do.
type Notch = Int where 0 <= it <= 12
type Few<T> = List<T> where 1 <= it.size <= 6

test "so do strokes that run exactly along each other, or through each other's junctions" (
  strokes: Few<Few<(Notch, Notch)>>,
) {
  var plan = Plan()
  for stroke in strokes {
    expect_stroke_to_join(edit plan, stroke.map(((x, y)) => vec2(F32(x), F32(y)) * 0.525))
    expect overlaps(plan) == []
  }
}

test "a stroke that ends on itself closes a loop, of any size and at any angle" (seed: u32) {
  var plan = Plan(), rng = random.new(seed)
  (angle, side, tail) = (F32(rng.float() * 7), F32(2 + rng.float() * 2), F32(rng.float() * 3))
  corners = [vec2(-tail, 0), vec2(side, 0), vec2(side, side), vec2(0, side), vec2(0, 0)]
  draw(edit plan, :track, corners.map(corner => corner.rotate(direction(angle))))
  expect plan.tracks().size >= plan.junctions().size >= 5
}

// Scribbles between two lines, and comes no closer to them than a track's length.
fn expect_fences_to_stay_apart(seed: u32) {
  var plan = Plan(), rng = random.new(seed)
  for side in [-1, 1] {
    y = F32(side) * 2.5
    draw(edit plan, :track, [vec2(F32(rng.float()) - 6, y), vec2(6, y)])
  }

  fence = plan.junctions()
  exits = fence.map(junction => plan.mesh.exits(junction))
  for _ in 0..6 { draw(edit plan, :track, scribble(edit rng, vec2(4, 1.5))) }
  expect fence.map(junction => plan.mesh.exits(junction)) == exits
}

test "no scribble joins a track that it stays a track's length away from" (seed: u32) {
  expect_fences_to_stay_apart(seed)
}

test "rounding doesn't make a straight stroke seem to cross itself, and swerve to another track" {
  expect_fences_to_stay_apart(1186207098)
}

test "a straight stroke on the grass lays one unbroken line, at any angle" (seed: u32) {
  var plan = Plan(), rng = random.new(seed)
  (from, to) = (anywhere(edit rng, vec2(30, 30)), anywhere(edit rng, vec2(30, 30)))
  draw(edit plan, :track, [from, to])
  expect plan.tracks()
    == List.filled_by(max(plan.spots.size - 1, 0), k => Lane { from: k, to: k + 1 })
  expect F32(plan.tracks().size + 1) * 1.15 > (to - from).length()
}

test "a click lays nothing wherever it is, even if the hand shakes" (seed: u32) {
  var plan = Plan(), rng = random.new(seed)
  room = vec2(3, 3)
  for _ in 0..6 {
    draw(edit plan, :track, scribble(edit rng, room))
    draw(edit plan, :erase, [anywhere(edit rng, room)])
  }

  drawn = copy plan
  for _ in 0..50 {
    at = anywhere(edit rng, room)
    draw(edit plan, :track, [at, at + anywhere(edit rng, vec2(0.05, 0.05)), at])
    expect drawn.looks_like(plan)
  }
}
