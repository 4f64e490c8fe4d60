import shading { vec2 }
import ./fair { Fair }
import ./layouts { Layout }

fn sweep(edit plan: Plan, tool: Tool, path: [Vec2]) {
  var stroke = Stroke.begin(tool, path[0], edit plan)
  for k in 1..path.size { stroke.drag(path[k - 1], path[k], edit plan) }
}

fn straight_line() -> Plan {
  var plan = Plan()
  sweep(edit plan, :track, [vec2(0, 0), vec2(5.4, 0)])
  plan
}

test "a drag lays a line of tracks, and one that crosses it joins it" {
  var plan = straight_line()
  expect plan.tracks().size == 5
  sweep(edit plan, :track, [vec2(2.5, -3), vec2(2.5, 3)])
  sweep(edit plan, :ring, [vec2(0, 0)])
  expect plan.junctions().all(junction => plan.course().distance(:lagoon, junction) is not none)
}

test "a ring is carried by any tool but the eraser, which takes it away" {
  var plan = straight_line()
  sweep(edit plan, :ring, [vec2(0, 0)])
  sweep(edit plan, :track, [vec2(0, 0), vec2(3.1, 0.2)])
  expect plan.rings.get(:lagoon) == 3 and plan.tracks().size == 5
  sweep(edit plan, :erase, [vec2(3.1, 0)])
  expect plan.rings.is_empty() and plan.tracks().size == 3
}

test "a sixth ring moves the closest of the five" {
  var plan = Layout.carousels.plan()
  sweep(edit plan, :ring, [vec2(2, 0)])
  expect plan.ring_near(vec2(2, 0), 0.1) == :lagoon
}

test "the riders of a ring that's erased go to another" {
  var fair = Fair(Layout.carousels.plan())
  for _ in 0..40 { _ = fair.beat(4) }
  var plan = fair.plan
  sweep(edit plan, :erase, [vec2(0, 0)])
  fair.rebuild(plan)
  expect fair.traffic.lifted_off > 0
  expect fair.beat(4).all(passage => passage.outcome != :lost and passage.rider.ring != :lagoon)
}

test "a swarm waits for spare exits, and all of it joins in the end" {
  var plan = straight_line()
  sweep(edit plan, :ring, [vec2(0, 0)])
  var fair = Fair(plan)
  fair.call_swarm(vec2(5.2, 0))
  for _ in 0..100 { _ = fair.beat(0) }
  expect fair.traffic.won == 2 * 8
}
