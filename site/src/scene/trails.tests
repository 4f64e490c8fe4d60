import ../fair/box_office { usual_bustle }
import ../fair/layouts { Layout }
import ./show { Show }

fn at_phase(phase: F32) -> Instant { Instant { phase, turn: 0, pixel: 0.01 } }

fn are_near(a: Vec2, b: Vec2) -> Bool { (a - b).length() < 0.001 }

test "a tail ends at its rider, in the rider's color, and never runs ahead of it" {
  now = at_phase(each(F32(0.25), 0.5, 0.75))
  for leg in Show(Layout.bridges.plan()).legs {
    (root, tip) = (Tail { leg, age: 0 }.stitch(0, now), Tail { leg, age: 0 }.stitch(1, now))
    expect are_near(root.at, leg.place(0)) and are_near(tip.at, leg.place(now.phase))
    expect tip.light == leg.color(now.phase) * 0.36
    expect tip.width > 0.04 or leg.outcome == :won
  }
}

test "a tail narrows and dims behind its rider, and is gone one beat back" {
  legs = Show(Layout.bridges.plan()).legs
  leg = legs.first_where(it => it.outcome == :closer and it.blush_before == 0)
    else panic("nobody rides")
  stitches = List.filled_by(11, k => Tail { leg, age: 1 }.stitch(F32(k) / 10, at_phase(0.35)))
  for gone in stitches[..4] { expect gone.width == 0 and gone.light == rgb(0, 0, 0) }
  for k in 4..11 {
    expect stitches[k].width > stitches[k - 1].width
      and stitches[k].light.g > stitches[k - 1].light.g
  }
}

test "a tail doesn't jump when a beat begins, and its two halves meet" {
  var show = Show(Layout.bridges.plan())
  ending = show.tails.filter(tail => tail.age == 0)
  show.advance(1, usual_bustle)
  (earlier, later) = (show.tails.filter(it => it.age == 1), show.tails.filter(it => it.age == 0))
  expect earlier.size == ending.size > 30 and later.map(tail => tail.leg) == show.legs
  expect show.tails.size == earlier.size + later.size
  for k, tail in earlier {
    expect tail.stitch(0.5, at_phase(0)) == ending[k].stitch(0.5, at_phase(1))
    if tail.leg.outcome == :won { continue }
    next =
      later.first_where(it => it.leg.ticket == tail.leg.ticket) else panic("a rider has no tail")
    (end, start) = (tail.stitch(1, at_phase(0.5)), next.stitch(0, at_phase(0.5)))
    expect are_near(end.at, start.at) and end.width == start.width
    expect end.light.g.is_near(start.light.g, 0.001) and end.light.r.is_near(start.light.r, 0.001)
  }
}
