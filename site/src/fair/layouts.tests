import ./survey { overlaps }

test "every junction of a ready-made fairground can reach every ring" {
  layout = each(Layout.carousels, Layout.dodgems, Layout.honeycomb, Layout.bridges)
  ground = layout.plan()
  expect ground.rings.size >= 2 and ground.tents.size >= 4
  for _, route in ground.course().routes { expect route.distances.size == ground.junctions().size }
}

test "a ready-made track is neither cramped nor stretched" {
  layout = Layout.all[each(0..Layout.all.size)]
  ground = layout.plan()
  for track in ground.tracks() {
    expect 0.7 < (ground.spots[track.to] - ground.spots[track.from]).length() < 2.2
  }
}

test "no ready-made tracks cross, and no junctions overlap, in a wide window or a tall one" {
  var ground = Layout.all[each(0..Layout.all.size)].plan()
  if each(false, true) { ground.turn() }
  expect overlaps(ground) == []
}

test "a wheel has a rim and a spoke for each junction but its hub" {
  var ground = Plan()
  expect lay_wheel(edit ground, vec2(0, 0), 2).size == 12
  expect ground.junctions().size == 19 and ground.tracks().size == 36
}
