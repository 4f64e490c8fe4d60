import ../rules/samples { smuggle }
import ./sketches { Sketch, island_of }

test "on any fairground, the tents sell the same tickets with gray riders as without" (
  sketch: Sketch,
  bustle: Bustle,
  ring: Ring,
) {
  ground = sketch.plan()
  deserted = Traffic(ground.course())
  var haunted = copy deserted
  home_island = ground.rings.get(ring).map(home => island_of(ground, home)) else []
  for junction in ground.junctions().filter(it => not home_island.has(it)) {
    for lane in ground.mesh.exits(junction) { smuggle(edit haunted, lane, ring) }
  }

  var office = BoxOffice(1), twin = BoxOffice(1)
  for _ in 0..10 {
    office.beat(ground, haunted, bustle)
    twin.beat(ground, deserted, bustle)
    expect office.parties == twin.parties
  }
}
