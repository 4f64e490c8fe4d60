// The golden pass, over whole beats of a fair.
import shading { vec2 }
import ../rules/rider { Rider }
import ./box_office { usual_bustle }
import ./fair { Fair }
import ./layouts { Layout }
import ./passage { Passage }
import ./samples { run, use_tool }
import ./sketches { Sketch }

fn checksum(passages: [Passage]) -> Int {
  var sum = 0
  for p in passages {
    for part in [p.rider.ticket, Int(p.rider.ring), p.from, p.at, p.to, Int(p.outcome)] {
      sum = (sum * 31 + part) % 1_000_000_007
    }
  }

  sum
}

// The sums were taken before there was a pass. The cut turns riders gray until they give up.
test "where the pass has never been given, every rider rides as it did before there was one" {
  var sums = List<Int>()
  for layout in [Layout.carousels, :dodgems, :honeycomb, :bridges] {
    var running = Fair(layout.plan())
    before_the_cut = run(edit running, 100)
    use_tool(edit running, :erase, [vec2(2.5, -12), vec2(2.5, 12)])
    after_the_cut = run(edit running, 200)
    expect after_the_cut.any(p => p.outcome == :lost)
    sums.push(checksum(before_the_cut + after_the_cut))
  }

  expect sums == [573763339, 659852968, 506414235, 329547385]
}

// How many beats the rider takes to win.
fn beats_to_win(take running: Fair, rider: Rider) -> Int {
  var beats = 1
  while not running.beat(usual_bustle).any(p => p.rider == rider and p.outcome == :won) {
    beats += 1
  }

  beats
}

// The farthest of these is nine tracks from its ring.
test "with the pass, a young rider is soon out of the whirlpool, with its age and its ring" {
  var running = Fair(Layout.carousels.plan())
  _ = run(edit running, 70)
  flung = run(edit running, 1).filter(p => p.outcome == :deflected and p.rider.ring == :lagoon)
  for miss in flung[flung.size - 10..] {
    var helped = copy running
    helped.toggle_pass(miss.rider.ticket)
    expect beats_to_win(helped, miss.rider) <= 12 and beats_to_win(running, miss.rider) > 120
  }
}

// The junctions that a rider could have gone on to and got closer. It's none at its ring.
fn ways_closer(running: Fair, ride: Passage) -> List<Int> {
  far = running.traffic.course.distance(ride.rider.ring, ride.at) else panic("it isn't gray")
  ends = running.plan.mesh.exits(ride.at).map(lane => lane.to)
  ends.filter(end => running.traffic.course.distance(ride.rider.ring, end) == far - 1)
}

test "on any fairground, the eldest gets closer, and the holder does unless both need one exit" (
  sketch: Sketch,
  picks: List<u8>,
) {
  var running = Fair(sketch.plan())
  for spot in sketch.plan().spots { running.call_swarm(spot) }
  _ = run(edit running, 2)
  for pick in picks {
    riders = running.traffic.riders.values()
    if riders.is_empty() { return }
    running.toggle_pass(riders[Int(pick) % riders.size].ticket)
    rides = run(edit running, 1).filter(p => p.outcome != :joined)
    eldest = rides.min_by(p => p.rider.ticket) else panic("someone rides")
    expect eldest.outcome is :closer | :won
    holder = rides.first_where(p => running.traffic.pass == p.rider.ticket) else continue
    if holder.outcome == :deflected {
      expect holder.at == eldest.at and ways_closer(running, holder).size <= 1
      expect ways_closer(running, holder) == ways_closer(running, eldest)
    }
  }
}
