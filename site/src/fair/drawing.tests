import random
import ./survey { anywhere, doodle, draw, is_same_drawing }

test "whatever is drawn, and wherever, comes back the same, and then never drifts" (seed: u32) {
  var ground = Plan(), rng = random.new(seed)
  doodle(edit ground, edit rng, anywhere(edit rng, vec2(1, 1) * each(5, 300, 65_000)))
  drawn = Drawing.of(ground)
  expect is_same_drawing(ground, drawn.plan())
  expect Drawing.of(drawn.plan()) == drawn
}

test "rings and tents on the grass are in the drawing, and junctions that were erased aren't" {
  var ground = Plan()
  draw(edit ground, :ring, [vec2(-5, -3)])
  draw(edit ground, :ring, [vec2(3, -3)])
  draw(edit ground, :erase, [vec2(-5, -3)])
  draw(edit ground, :tent, [vec2(-1, 2.5)])
  expect Drawing.of(ground) == Drawing {
    points: [Point { x: 384, y: -384 }, Point { x: -128, y: 320 }],
    rings: Map.of([Ring.lemon], ring => (ring, 0)),
    tents: [1],
  }
}
