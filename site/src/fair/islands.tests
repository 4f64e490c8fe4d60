// Fairs whose rings can't all be reached from everywhere.
import shading { Vec2, vec2 }
import ../rules/rider { Ring }
import ../scene/show { head_start }
import ./box_office { beats_in_a_craze }
import ./fair { Fair }
import ./layouts { Layout }
import ./passage { Passage }
import ./plan { Plan }
import ./samples { gray_ones, lay_line, minute, run, straight_ride, use_tool, wins }

// ## Who joins

fn hold_swarm(edit running: Fair, at: Vec2, beats: Int) -> List<Passage> {
  var passages = List<Passage>()
  for _ in 0..beats {
    running.call_swarm(at)
    passages.append(run(edit running, 1))
  }

  passages
}

test "a ride goes on when a second ring is hung on the grass, below it or above" {
  var ride = straight_ride()
  _ = run(edit ride, minute)
  use_tool(edit ride, :ring, [vec2(5.2, F32(each(3, -3)))])
  for _ in 0..5 {
    passages = run(edit ride, minute)
    expect gray_ones(passages).size == 0
    expect wins(passages, :lagoon) >= 5
  }
}

test "neither a tent nor a swarm sends anyone until tracks lead to a ring" {
  var lines = Fair(Plan())
  for y in [0, 4] { lay_line(edit lines, F32(y)) }
  use_tool(edit lines, :tent, [vec2(0, 0)])
  use_tool(edit lines, :ring, [vec2(10.5, 4)])
  _ = run(edit lines, minute)
  _ = hold_swarm(edit lines, vec2(5, 0), minute)
  expect lines.traffic.joined == 0

  use_tool(edit lines, :track, [vec2(10.5, 0), vec2(10.5, 4)])
  expect wins(run(edit lines, minute), :lagoon) > 50
}

test "a swarm that can't reach the craze wants the ring of its own line" {
  var lines = Fair(Plan())
  for y in [0, 4] { lay_line(edit lines, F32(y)) }
  for y in [0, 4, 0] { use_tool(edit lines, :ring, [vec2(10.5, F32(y))]) }
  expect lines.office.craze == :lagoon

  passages = hold_swarm(edit lines, vec2(5, 4), 20) + run(edit lines, minute)
  expect passages.all(p => p.rider.ring == :lemon)
  expect wins(passages, :lemon) == lines.traffic.joined > 20
}

test "those who are still waiting when their ring is cut off don't join" {
  var line = Fair(Plan())
  lay_line(edit line, 0)
  use_tool(edit line, :ring, [vec2(10.5, 0)])
  riding = hold_swarm(edit line, vec2(0, 0), 1).size
  expect riding == 3 and line.office.parties.all(party => party.waiting > 0)

  use_tool(edit line, :erase, [vec2(5.75, 0)])
  for _ in 0..minute {
    passages = run(edit line, 1)
    expect passages.size == riding
    expect passages.all(p => p.outcome == :gray and p.to != p.at)
  }
}

test "those who are waiting go on waiting through an edit elsewhere" {
  var ride = straight_ride()
  _ = hold_swarm(edit ride, vec2(5, 0), 1)
  waiting = copy ride.office.parties
  lay_line(edit ride, 4)
  expect ride.office.parties == waiting and waiting.size == 3
}

// ## Gray riders

// As the page opens, or else early in the second craze, when a crowd is on its way across.
fn three_bridges() -> Fair {
  var bridges = Fair(Layout.bridges.plan())
  _ = run(edit bridges, each(head_start, beats_in_a_craze + 25))
  bridges
}

fn erase_bridges(edit bridges: Fair) { use_tool(edit bridges, :erase, [vec2(0, -8), vec2(0, 8)]) }

test "with the three bridges erased, nobody else turns gray, and both rings go on being won" {
  set_time_limit(2m)
  var bridges = three_bridges()
  erase_bridges(edit bridges)
  stranded = gray_ones(run(edit bridges, 1)).size
  expect stranded > 15
  for gray_beats in [149, 0, 0, 0, 0, 0] {
    passages = run(edit bridges, minute)
    expect gray_ones(passages).size == stranded * gray_beats
    expect wins(passages, :lagoon) >= 30 and wins(passages, :lemon) >= 30
  }
}

test "a tent goes on sending riders to a ring that a gray crowd elsewhere still wants" {
  var line = Fair(Plan())
  lay_line(edit line, 0)
  use_tool(edit line, :ring, [vec2(10.5, 0)])
  _ = hold_swarm(edit line, vec2(2, 0), 20)
  use_tool(edit line, :erase, [vec2(7.85, 0)])
  use_tool(edit line, :tent, [vec2(8.4, 0)])
  expect gray_ones(run(edit line, 1)).size >= 8
  _ = run(edit line, minute)
  expect wins(run(edit line, minute), :lagoon) > 100
}

test "gray riders spread over both halves of their islands, and win their rings after an undo" {
  set_time_limit(2m)
  var bridges = three_bridges()
  whole = copy bridges.plan
  erase_bridges(edit bridges)

  // They stay gray for longer than a minute only if their islands have no rings.
  beats = each(minute, 6 * minute)
  if beats > minute {
    for _, hub in whole.rings { use_tool(edit bridges, :erase, [whole.spots[hub]]) }
  }

  stranded = rings_wanted(gray_ones(run(edit bridges, beats - minute / 2)))
  heights = gray_ones(run(edit bridges, minute / 2)).map(p => whole.spots[p.at].y)
  expect heights.size == stranded.size * minute / 2 > 0
  expect heights.count(y => y < -0.1) * 4 >= heights.size
  expect heights.count(y => y > 0.1) * 4 >= heights.size

  bridges.rebuild(whole)
  passages = run(edit bridges, 2 * minute)
  winners = rings_wanted(passages.filter(p => p.outcome == :won))
  expect gray_ones(passages).size == 0
  expect stranded.all((ticket, ring) => winners.get(ticket) == ring)
}

test "a ride goes on when the spur to a second ring is cut, whether that goes down or up" {
  var ride = straight_ride()
  (fork, down) = (ride.plan.spots[8], vec2(0, F32(each(1, -1))))
  use_tool(edit ride, :track, [fork, fork + down * 4.4])
  use_tool(edit ride, :ring, [fork + down * 4.2])
  _ = run(edit ride, 30)
  use_tool(edit ride, :erase, [fork + down * 2.1])
  expect ride.plan.tracks().size == 12 and gray_ones(run(edit ride, 1)).size > 2
  for _ in 0..5 { expect wins(run(edit ride, minute), :lagoon) >= 5 }
}

test "the riders of a ring that's erased go to one on their line, and not one on the grass" {
  var line = Fair(Plan())
  lay_line(edit line, 0)
  for at in [vec2(5, 3), vec2(0, 0), vec2(10.5, 0)] { use_tool(edit line, :ring, [at]) }
  expect hold_swarm(edit line, vec2(5, 0), 2).all(p => p.rider.ring == :mint)
  use_tool(edit line, :erase, [vec2(10.5, 0)])
  riding = line.traffic.riders.size
  expect wins(run(edit line, minute), :lemon) >= riding > 0
}

test "the riders of a ring that's erased and put back win it, though another hangs on the grass" {
  var ride = straight_ride()
  use_tool(edit ride, :ring, [vec2(5, 4)])
  _ = hold_swarm(edit ride, vec2(5, 0), 30)
  whole = copy ride.plan
  use_tool(edit ride, :erase, [vec2(10.5, 0)])
  stranded = gray_ones(run(edit ride, 1)).size
  ride.rebuild(whole)
  passages = run(edit ride, minute)
  expect gray_ones(passages).size == 0
  expect wins(passages, :lagoon) >= stranded >= 8
}

// ## Giving up

// A line of ten tracks whose lanes are all filled, before its ninth is erased.
fn choked_line() -> Fair {
  var ride = straight_ride()
  while ride.traffic.riders.size < 20 {
    for spot in copy ride.plan.spots { ride.call_swarm(spot) }
    _ = run(edit ride, 1)
  }

  use_tool(edit ride, :erase, [ride.plan.spots[8].mix(ride.plan.spots[9], 0.5)])
  ride
}

fn expect_gray_for(edit running: Fair, beats: Int, riders: Int) {
  for _ in 0..beats { expect gray_ones(run(edit running, 1)).size == riders }
}

test "gray riders who fill a line give up after 150 beats, and win the ring that's among them" {
  var ride = choked_line()
  stranded = gray_ones(run(edit ride, 1)).map(p => p.rider.ticket)
  expect_gray_for(edit ride, beats: 29, riders: 16)
  use_tool(edit ride, :ring, [ride.plan.spots[4]])
  expect_gray_for(edit ride, beats: 120, riders: 16)

  passages = run(edit ride, minute)
  winners = passages.filter(p => p.outcome == :won and p.rider.ring == :lemon)
  expect gray_ones(passages).size == 0
  expect stranded.count(ticket => winners.any(p => p.rider.ticket == ticket)) == 16
}

test "gray riders with no ring in reach ride on, and give up on the beat after one is hung" {
  var ride = choked_line()
  expect_gray_for(edit ride, beats: 400, riders: 16)
  use_tool(edit ride, :ring, [ride.plan.spots[4]])
  expect_gray_for(edit ride, beats: 1, riders: 0)

  // They're more of a crowd than the slider asks for, so no party gathers in the tent.
  expect ride.office.parties == []
}

test "gray riders who have a way again before their 151st beat keep their ring" {
  var ride = choked_line()
  use_tool(edit ride, :ring, [ride.plan.spots[4]])
  expect_gray_for(edit ride, beats: 150, riders: 16)
  use_tool(edit ride, :track, [ride.plan.spots[8], ride.plan.spots[9]])
  expect run(edit ride, 1).all(p => p.outcome == :joined or p.rider.ring == :lagoon)
}

fn rings_wanted(passages: [Passage]) -> Map<Int, Ring> {
  Map.of(passages, p => (p.rider.ticket, p.rider.ring))
}

test "a beat with a way to its ring starts a rider's count afresh, and another edit doesn't" {
  set_time_limit(2m)
  var bridges = three_bridges()
  whole = copy bridges.plan
  erase_bridges(edit bridges)
  first_wanted = rings_wanted(gray_ones(run(edit bridges, 100)))
  bridges.rebuild(whole)
  wanted = rings_wanted(run(edit bridges, 2))
  expect first_wanted.all((ticket, ring) => wanted.get(ticket) == ring)

  erase_bridges(edit bridges)
  stranded = rings_wanted(gray_ones(run(edit bridges, 1)))
  expect stranded.count((ticket, _) => first_wanted.has(ticket)) > 15
  expect_gray_for(edit bridges, beats: 74, riders: stranded.size)
  lay_line(edit bridges, 9)
  expect_gray_for(edit bridges, beats: 75, riders: stranded.size)

  passages = run(edit bridges, 1).filter(p => stranded.has(p.rider.ticket))
  expect passages.size == stranded.size
  for p in passages {
    expect p.rider.ring == if whole.spots[p.at].x < 0 { Ring.lagoon } else { Ring.lemon }
  }
}
