import shading { vec2 }
import ../fair/layouts { Layout }

test "the crown is on the oldest rider, who's never deflected" {
  var show = Show(Layout.bridges.plan())
  for _ in 0..20 {
    oldest = show.fair.traffic.riders.values().map(someone => someone.ticket).min()
      else panic("nobody rides")
    show.advance(1, usual_bustle)
    expect show.eldest()?.quirk == random(oldest) and show.eldest()?.outcome != :deflected
  }
}

test "riders who are cut off are painted gray, and the rest aren't" {
  var show = Show(Layout.bridges.plan())
  var plan = copy show.fair.plan
  plan.erase(vec2(0, 0), 3)
  for y in [-6, 6] { plan.erase(vec2(0, F32(y)), 3) }
  show.rebuild(plan)
  show.advance(5, usual_bustle)
  expect show.legs.count(leg => leg.outcome == :lost) > 15
  for leg in show.legs {
    color = leg.color(1)
    spread = max(color.r, max(color.g, color.b)) - min(color.r, min(color.g, color.b))
    expect (spread < 0.15) == (leg.outcome == :lost)
  }
}

test "each winner throws sparks from its ring" {
  show = Show(Layout.bridges.plan())
  winners = show.legs.filter(leg => leg.outcome == :won)
  expect winners.size > 0
  for winner in winners {
    expect show.sparks.any(spark => spark.age == 0 and spark.from == winner.at)
  }
}

test "nobody is drawn standing still" {
  show = Show(Layout.carousels.plan())
  for leg in show.legs.filter(it => it.outcome is :closer | :deflected) {
    for k in 0..10 {
      expect (leg.place(F32(k + 1) / 10) - leg.place(F32(k) / 10)).length() > 0.005
    }
  }
}
