import ./samples { lane, mesh_of }

test "distances go the short way round a loop, and an island has none" {
  loop_and_island = mesh_of([(0, 1), (1, 2), (2, 3), (3, 4), (4, 0), (5, 6)])
  route = Route(loop_and_island, 0)
  expect List.filled_by(7, k => route.distances.get(k) else -1) == [0, 1, 2, 2, 1, -1, -1]
  expect route.is_closer(lane(3, 4))
  expect not route.is_closer(lane(3, 2)) and not route.is_closer(lane(5, 6))
}

test "cutting a track sends the route the long way round" {
  var square = mesh_of([(0, 1), (1, 2), (2, 3), (3, 0)])
  square.cut(lane(0, 3))
  expect Route(square, 0).distances.get(3) == 3
  expect square.exits(3) == [lane(3, 2)]
}
