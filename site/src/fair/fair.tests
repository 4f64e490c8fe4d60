import shading { vec2 }
import ../rules/rider { Rider }
import ../rules/samples as rule_samples { smuggle }
import ./box_office { beats_in_a_craze, usual_bustle }
import ./layouts { Layout }
import ./samples { gray_ones, minute, run, use_tool, wins }
import ./sketches { Sketch, Spot, island_of }

fn carousels_after(beats: Int) -> Fair {
  var fair = Fair(Layout.carousels.plan())
  for _ in 0..beats { _ = fair.beat(usual_bustle) }
  fair
}

test "a craze makes a whirlpool, in which near misses go round the ring one way" {
  var fair = carousels_after(90)
  passages = fair.beat(usual_bustle)
  misses = passages.filter(p => p.rider.ring == :lagoon and p.outcome == :deflected)
  backward = misses.filter(p => clockwise_travel(fair, p) < -0.7)
  expect misses.count(p => clockwise_travel(fair, p) > 0.7) > max(30, 3 * backward.size)

  // At a full junction, somebody has to take the exit that goes the wrong way round.
  for miss in backward {
    expect passages.any(p => p.at == miss.at and clockwise_travel(fair, p) > 0.7)
  }
}

// How far a passage goes around the middle of the field.
fn clockwise_travel(fair: Fair, passage: Passage) -> F32 {
  fair.plan.spots[passage.at].normalize_or_zero().cross(fair.plan.spots[passage.to])
}

test "a crowded ring takes exactly one rider on each beat" {
  var fair = carousels_after(60)
  for _ in 0..10 {
    expect fair.beat(usual_bustle).count(p => p.rider.ring == :lagoon and p.outcome == :won) == 1
  }
}

test "the craze moves on to the next ring" {
  var fair = carousels_after(beats_in_a_craze)
  expect fair.office.craze == :lagoon
  _ = fair.beat(usual_bustle)
  expect fair.office.craze == :lemon
}

test "once the tents shut, everybody gets their ring" {
  var fair = carousels_after(40)
  for _ in 0..250 { _ = fair.beat(0) }
  expect fair.traffic.won == fair.traffic.joined > 100
}

test "each passage begins where that rider's last one ended" {
  var fair = carousels_after(30)
  (earlier, later) = (fair.beat(usual_bustle), fair.beat(usual_bustle))
  left = earlier.filter(p => p.outcome != :won).map(p => (p.rider.ticket, p.at, p.to))
  entered = later.filter(p => p.outcome != :joined).map(p => (p.rider.ticket, p.from, p.at))
  expect left.sorted() == entered.sorted()
}

test "a tent at the far end of a line isn't shut out by busier ones nearer the ring" {
  var fair = Fair(Sketch { gaps: [11], shortcuts: [], rings: [10], tents: [0, 5, 8] }.plan())
  (gray, bustle) = each((19, usual_bustle), (0, 10))
  for lane in lanes_around(fair.plan, 0)[..gray] { smuggle(edit fair.traffic, lane, :cobalt) }
  for _ in 0..6 {
    var sent = 0
    for _ in 0..300 {
      sent += fair.beat(bustle).count(p => p.outcome == :joined and p.at == 0)
    }

    expect sent > 0
  }
}

test "a tent in the middle of a line doesn't pen the gray riders behind it" {
  var fair = Fair(Sketch { gaps: [11], shortcuts: [], rings: [10], tents: [4] }.plan())
  for lane in lanes_around(fair.plan, 0)[..4] { smuggle(edit fair.traffic, lane, :cobalt) }
  passages = run(edit fair, minute)
  gray = gray_ones(passages)
  expect gray.size == 4 * minute
  expect gray.count(p => p.at < 5) * 4 >= gray.size and gray.count(p => p.at > 5) * 4 >= gray.size
  expect wins(passages, :lagoon) > 100
}

// ## Any fairground

test "on any fairground, a swarm wants the craze or else a ring that it can reach, and wins it" (
  sketch: Sketch,
  spot: Spot,
  craze: Ring,
) {
  var fair = Fair(sketch.plan())
  if fair.plan.rings.has(craze) { fair.office.start_craze(craze) }
  island = island_of(fair.plan, spot)
  reachable =
    fair.plan.rings.keys().filter(ring => island.any(it => fair.plan.rings.get(ring) == it))
  fair.call_swarm(fair.plan.spots[spot])
  for _ in 0..100 {
    for passage in fair.beat(0) {
      expect reachable.has(passage.rider.ring)
      expect passage.rider.ring == craze or not reachable.has(craze)
    }
  }

  expect fair.traffic.won == if reachable.is_empty() or island.size == 1 { 0 } else { 8 }
}

test "however a fairground is rebuilt, riders join only for rings that they can reach" (
  sketches: List<(Sketch, Spot)>,
) {
  var fair = Fair(Plan())
  for (sketch, spot) in sketches {
    fair.rebuild(sketch.plan())
    fair.call_swarm(fair.plan.spots[spot])
    for _ in 0..3 {
      for newcomer in fair.beat(usual_bustle).filter(p => p.outcome == :joined) {
        home = fair.plan.rings.get(newcomer.rider.ring)
        expect island_of(fair.plan, newcomer.at).any(junction => junction == home)
      }
    }
  }
}

test "on any fairground, nobody is left gray once what was erased has been put back" (
  sketch: Sketch,
  erased: List<Spot>,
) {
  var fair = Fair(sketch.plan())
  for spot in sketch.plan().spots { fair.call_swarm(spot) }
  _ = run(edit fair, 2)
  for spot in erased {
    use_tool(edit fair, :erase, [fair.plan.spots[spot]])
    _ = run(edit fair, 1)
  }

  fair.rebuild(sketch.plan())
  expect gray_ones(run(edit fair, 1)) == []
}

// A fair with a ring on the grass, and a gray rider for it on every lane but `spare` of each
// island.
fn haunted_fair(sketch: Sketch, grass: Spot, spare: Int) -> Fair {
  var ground = sketch.plan()
  home = ground.junction_at(ground.spots[grass] + vec2(0, 1))
  ground.place_ring(:cobalt, home)
  var fair = Fair(ground)
  for junction in fair.plan.junctions() {
    if island_of(fair.plan, junction).min() != junction { continue }
    for k, lane in lanes_around(fair.plan, junction) {
      if k >= spare { smuggle(edit fair.traffic, lane, :cobalt) }
    }
  }

  fair
}

fn lanes_around(ground: Plan, start: Junction) -> List<Lane> {
  island_of(ground, start).flat_map(junction => ground.mesh.exits(junction))
}

type Spare = Int where 1 <= it <= 20

// Each rider has 5,000 beats to ride every track of its island, unless it stops being gray.
fn expect_gray_riders_to_roam(take fair: Fair, bustle: Bustle) {
  var unridden = Map<Int, List<Lane>>()
  for lane, rider in fair.traffic.riders {
    unridden[rider.ticket] = lanes_around(fair.plan, lane.to)
  }

  for _ in 0..5000 {
    if unridden.all((_, lanes) => lanes.is_empty()) { break }
    for passage in fair.beat(bustle) {
      if edit unridden.get(passage.rider.ticket) is some(lanes) {
        lanes.retain(it => passage.outcome == :gray and not it.is_on(passage.lane()))
      }
    }
  }

  for _, lanes in unridden { expect lanes == [] }
}

test "on any fairground, each gray rider roams all the tracks that it can reach" (
  sketch: Sketch,
  grass: Spot,
  spare: Spare,
  bustle: Bustle,
) {
  expect_gray_riders_to_roam(haunted_fair(sketch, grass, spare), bustle)
}

test "no gray rider is left behind the queue for a lane that feeds three rings" {
  sketch = Sketch { gaps: [4], shortcuts: [(0, 4), (4, 11)], rings: [1, 3, 0], tents: [5, 10] }
  expect_gray_riders_to_roam(haunted_fair(sketch, 0, 18), usual_bustle)
}

test "on any fairground, gray riders hold no exit for good" (
  sketch: Sketch,
  grass: Spot,
  spare: Spare,
) {
  var fair = haunted_fair(sketch, grass, spare)
  var held = fair.traffic.riders.keys()
  for _ in 0..5000 {
    if held.is_empty() { break }
    _ = fair.beat(0)
    held.retain(lane => fair.traffic.riders.has(lane))
  }

  expect held == []
}

// In each of five rounds, every tent that can reach a ring needs a rider who both joins and wins.
fn expect_winners_from_every_tent(edit fair: Fair, bustle: Bustle, within: Int) {
  homes = fair.plan.rings.values()
  open = fair.plan.tents.filter(tent => island_of(fair.plan, tent).any(it => homes.has(it)))
  for _ in 0..5 {
    var owing = if bustle == 0 { [] } else { copy open }, tent_of = Map<Rider, Junction>()
    for _ in 0..within {
      if owing.is_empty() { break }
      for passage in fair.beat(bustle) {
        if passage.outcome == :joined { tent_of[passage.rider] = passage.at }
        if passage.outcome == :won { owing.retain(tent => tent != tent_of.get(passage.rider)) }
      }
    }

    expect owing == []
  }
}

test "on any fairground, every tent that can reach a ring sends a winner in every 80 seconds" (
  sketch: Sketch,
  bustle: Bustle,
) {
  var fair = Fair(sketch.plan())
  expect_winners_from_every_tent(edit fair, bustle, within: minute * 4 / 3)
}

test "in every ready-made fairground, each tent sends a winner in every two minutes" {
  var fair = Fair(each(Layout.carousels, Layout.dodgems, Layout.honeycomb, Layout.bridges).plan())
  expect_winners_from_every_tent(edit fair, each(1, usual_bustle), within: 2 * minute)
}

// All the tents of an island share the few spare lanes, which wander as the gray riders do.
test "on any fairground, gray riders slow the tents only as they leave fewer lanes spare" (
  sketch: Sketch,
  grass: Spot,
  spare: Spare,
  bustle: Bustle,
) {
  var fair = haunted_fair(sketch, grass, spare)
  expect_winners_from_every_tent(edit fair, bustle, within: minute + 14 * minute / spare)
}

// ## Giving up

test "on any fairground, the tents get going again though gray riders fill every lane" (
  sketch: Sketch,
  grass: Spot,
  bustle: Bustle,
) {
  var fair = haunted_fair(sketch, grass, spare: 0)
  expect run(edit fair, 150).all(passage => passage.outcome == :gray)
  expect_winners_from_every_tent(edit fair, bustle, within: minute * 4 / 3)
}

type Pause = Int where 0 <= it <= 5
type Happening = ride(Pause) | redraw(Sketch) | cut(Spot) | put_back | swarm(Spot)
type Happenings = List<Happening> where it.size <= 12

// The rings that tracks lead to from a junction, nearest first. This shares nothing with
// route.stet.
fn rings_by_nearness(ground: Plan, start: Junction) -> List<Ring> {
  var found = List<Ring>(), reached: List<Junction> = [start], farthest = copy reached
  while not farthest.is_empty() {
    found.append(Ring.all.filter(ring => farthest.any(it => ground.rings.get(ring) == it)))
    farthest = ground.junctions().filter(it => {
      not reached.has(it) and farthest.any(from => ground.mesh.has(Lane { from, to: it }))
    })

    reached.extend(farthest)
  }

  found
}

// Runs some beats, and keeps its own count, by ticket, of each rider's gray beats in a row.
fn expect_to_give_up_on_time(
  edit fair: Fair,
  edit counts: Map<Int, Int>,
  beats: Int,
  bustle: Bustle,
) {
  in_reach = List.filled_by(fair.plan.spots.size, it => rings_by_nearness(fair.plan, it))
  for _ in 0..beats {
    wanted = Map.of(fair.traffic.riders.values(), rider => (rider.ticket, rider.ring))
    for passage in fair.beat(bustle).filter(p => p.outcome != :joined) {
      (ticket, rings) = (passage.rider.ticket, in_reach[passage.at])
      edit count = counts.get_or_insert(ticket, 0)
      gives_up = count >= 150 and not rings.has(wanted[ticket]) and not rings.is_empty()
      expect passage.rider.ring == if gives_up { rings[0] } else { wanted[ticket] }
      expect (passage.outcome == :gray) == not rings.has(passage.rider.ring)
      count = if passage.outcome == :gray { count + 1 } else { 0 }
    }
  }
}

test "whatever is edited, riders give up just when they've been gray for 150 beats and can" (
  sketch: Sketch,
  grass: Spot,
  spare: Spare,
  bustle: Bustle,
  happenings: Happenings,
) {
  var fair = haunted_fair(sketch, grass, spare), counts = Map<Int, Int>()
  first = copy fair.plan
  for happening in happenings + [:ride(5), :ride(1)] {
    match happening {
      :ride(pause) => {
        expect_to_give_up_on_time(edit fair, edit counts, [1, 2, 75, 148, 149, 150][pause], bustle)
      }
      :redraw(other) => fair.rebuild(other.plan())
      :cut(spot) => use_tool(edit fair, :erase, [first.spots[spot]])
      :put_back => fair.rebuild(first)
      :swarm(spot) => fair.call_swarm(first.spots[spot])
    }
  }
}

// ## A tent's patience

// Runs a fair and holds its tents to their patience. A tent is shut out on a beat if it has people
// waiting and none joins. Returns the most beats in a row that any tent was shut out for.
fn longest_shut_out(edit fair: Fair, bustle: Bustle, beats: Int) -> Int {
  islands = Map.of(fair.plan.tents, tent => (tent, island_of(fair.plan, tent)))
  var shut_out = Map.of(fair.plan.tents, tent => (tent, 0)), longest = 0
  for _ in 0..beats {
    (before, passages) = (copy shut_out, fair.beat(bustle))
    for tent, island in islands {
      has_sent = passages.any(p => p.outcome == :joined and p.at == tent)
      party = fair.office.parties.first_where(it => it.junction == tent)
      must_wait = before.any((other, waited) => {
        island.has(other) and waited >= 2 * island.size and waited > before[tent]
      })

      // It waits when it must, and otherwise only if it has no spare lane toward its ring.
      if must_wait {
        expect not has_sent
      } else if not has_sent and party is some(waiting) {
        expect lanes_toward(fair, waiting.ring, tent).all(lane => fair.traffic.riders.has(lane))
      }

      shut_out[tent] = if has_sent or party is none { 0 } else { before[tent] + 1 }
      longest = max(longest, shut_out[tent])
    }
  }

  longest
}

fn lanes_toward(fair: Fair, ring: Ring, from: Junction) -> List<Lane> {
  far = fair.traffic.course.distance(ring, from) else panic("a party can reach its ring")
  fair.plan.mesh.exits(from).filter(lane => fair.traffic.course.distance(ring, lane.to) == far - 1)
}

test "on a line of 11 junctions, the other tents wait once one has been shut out for 22 beats" {
  var fair = Fair(Sketch { gaps: [11], shortcuts: [], rings: [10], tents: [0, 5, 8] }.plan())
  expect 22 < longest_shut_out(edit fair, 10, 4 * minute) <= 44
}

test "on any fairground, tents wait for one that's out of patience, and for no other" (
  sketch: Sketch,
  grass: Spot,
  spare: Spare,
  bustle: Bustle,
) {
  var fair = haunted_fair(sketch, grass, spare)
  _ = longest_shut_out(edit fair, bustle, 2 * minute)
}

test "on any fairground with no gray riders, no tent is shut out for more than 24 seconds" (
  sketch: Sketch,
  bustle: Bustle,
) {
  var fair = Fair(sketch.plan())
  expect longest_shut_out(edit fair, bustle, 2 * minute) <= 60
}
