import ./rider { Rider, Ring }
import ./samples { lane, mesh_of }

// Three riders enter the hub of a star, whose spokes lead to 1, 2 and 3.
fn exits_with_ring_at(junction: Int) -> List<Exit> {
  var rings = Map<Ring, Int>()
  rings[:mint] = junction
  star = Course(mesh_of([(0, 1), (0, 2), (0, 3)]), rings)
  queue =
    [2, 3, 1].map(from => Arrival { rider: Rider { ticket: 0, ring: :mint }, lane: lane(from, 0) })
  hold(star, queue, (_, exit) => if exit is :track(out) { out.to } else { 0 })
    .map(move => move.exit)
}

test "the first in line goes closer, and the others take the most appealing of what's left" {
  expect exits_with_ring_at(1) == [:track(lane(0, 1)), :track(lane(0, 3)), :track(lane(0, 2))]
}

test "a ring takes one rider, and the others fly past it" {
  expect exits_with_ring_at(0) == [:ring(:mint), :track(lane(0, 3)), :track(lane(0, 2))]
}
