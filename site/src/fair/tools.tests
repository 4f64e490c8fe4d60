// What the tools other than Track do. joining.tests has the strokes of Track.
import shading { vec2 }
import ./fair { Fair }
import ./layouts { Layout }
import ./samples { straight_line }
import ./survey { draw }

test "a tent that's pitched on the middle of a long track goes to its end" {
  var plan = Plan()
  (left, right) = (plan.junction_at(vec2(0, 0)), plan.junction_at(vec2(2.2, 0)))
  plan.join(left, right)
  draw(edit plan, :tent, [vec2(1.15, 0)])
  expect plan.tents == [right]
}

test "a ring is carried by any tool but the eraser, which takes it away" {
  var plan = straight_line()
  draw(edit plan, :ring, [vec2(0, 0)])
  draw(edit plan, :track, [vec2(0, 0), vec2(3.1, 0.2)])
  expect plan.rings.get(:lagoon) == 3 and plan.tracks().size == 5
  draw(edit plan, :erase, [vec2(3.1, 0)])
  expect plan.rings.is_empty() and plan.tracks().size == 3
}

test "a sixth ring moves the closest of the five" {
  var plan = Layout.carousels.plan()
  draw(edit plan, :ring, [vec2(2, 0)])
  expect plan.ring_near(vec2(2, 0), 0.1) == :lagoon
}

test "the riders of a ring that's erased go to another" {
  var fair = Fair(Layout.carousels.plan())
  for _ in 0..40 { _ = fair.beat(4) }
  var plan = fair.plan
  draw(edit plan, :erase, [vec2(0, 0)])
  fair.rebuild(plan)
  expect fair.traffic.lifted_off > 0
  expect fair.beat(4).all(passage => passage.outcome != :gray and passage.rider.ring != :lagoon)
}

test "a swarm waits for spare exits, and all of it joins in the end" {
  var plan = straight_line()
  draw(edit plan, :ring, [vec2(0, 0)])
  var fair = Fair(plan)
  fair.call_swarm(vec2(5.2, 0))
  for _ in 0..100 { _ = fair.beat(0) }
  expect fair.traffic.won == 2 * 8
}
