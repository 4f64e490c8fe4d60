import ../rules/samples as rule_samples { smuggle }
import ./fair { Fair }
import ./samples { minute }
import ./sketches { Sketch, island_of }

test "on any fairground, the tents sell the same tickets with gray riders as without" (
  sketch: Sketch,
  bustle: Bustle,
  ring: Ring,
) {
  ground = sketch.plan()
  deserted = Traffic(ground.course())
  var haunted = copy deserted
  home_island = ground.rings.get(ring).map(home => island_of(ground, home)) else []
  for junction in ground.junctions().filter(it => not home_island.has(it)) {
    for lane in ground.mesh.exits(junction) { smuggle(edit haunted, lane, ring) }
  }

  var office = BoxOffice(1), twin = BoxOffice(1)
  for _ in 0..10 {
    office.beat(ground, haunted, bustle)
    twin.beat(ground, deserted, bustle)
    expect office.parties == twin.parties
  }
}

test "on any fairground, a party gathers only while the crowd is smaller than the slider asks" (
  sketch: Sketch,
  bustle: Bustle,
) {
  // A lone ring is always the craze, for which each step of the slider asks one in six junctions.
  var running = Fair(Sketch { ..sketch, rings: sketch.rings[..min(sketch.rings.size, 1)] }.plan())
  asked = (running.plan.junctions().size * bustle).ceil_div(6)
  for _ in 0..minute {
    before = crowd(running)
    staying = before - running.beat(bustle).count(passage => passage.outcome == :won)
    expect staying <= crowd(running) <= staying + if staying < asked { asked } else { 0 }
  }
}

fn crowd(running: Fair) -> Int {
  running.traffic.riders.size + running.office.parties.sum(party => party.waiting)
}

// Runs a fair, and checks that a tent which has stood empty for half a minute gets a party before
// any on its island that was emptied later. Returns the most beats that any stood empty for.
fn longest_empty(sketch: Sketch, bustle: Bustle, beats: Int) -> Int {
  var running = Fair(sketch.plan())
  islands = Map.of(running.plan.tents, tent => (tent, island_of(running.plan, tent)))
  var empty_for = Map.of(running.plan.tents, tent => (tent, 0)), longest = 0
  for _ in 0..beats {
    (before, parties) = (copy empty_for, running.office.parties.filter(party => party.waiting > 0))
    _ = running.beat(bustle)
    for tent, island in islands {
      is_empty = running.office.parties.all(party => party.junction != tent)
      if not is_empty and parties.all(party => party.junction != tent) {
        expect before.all((other, empty) => {
          not island.has(other) or empty < minute / 2 or empty <= before[tent]
        })
      }

      empty_for[tent] = if is_empty { before[tent] + 1 } else { 0 }
      longest = max(longest, empty_for[tent])
    }
  }

  longest
}

test "bad luck leaves none of four tents on a busy line empty for a minute" {
  sketch = Sketch { gaps: [], shortcuts: [], rings: [0], tents: [9, 3, 11, 1] }
  expect minute / 2 <= longest_empty(sketch, 8, 20 * minute) < minute
}

test "on any fairground, a tent that has stood empty for half a minute is next" (
  sketch: Sketch,
  bustle: Bustle,
) {
  _ = longest_empty(sketch, bustle, 4 * minute)
}
