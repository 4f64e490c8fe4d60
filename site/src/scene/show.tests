import shading { vec2 }
import ../fair/layouts { Layout }
import ../fair/passage { Outcome }
import ../fair/sketches { Sketch }

test "the crown is on the oldest rider, who's never deflected" {
  var show = Show(Layout.bridges.plan())
  for _ in 0..20 {
    oldest = show.fair.traffic.riders.values().map(someone => someone.ticket).min()
      else panic("nobody rides")
    show.advance(1, usual_bustle)
    expect show.eldest()?.ticket == oldest and show.eldest()?.outcome != :deflected
  }
}

test "the crown goes by age, whatever order the riders chose in" {
  var show = Show(Layout.bridges.plan())
  crowned = show.eldest() else panic("nobody rides")
  show.legs.reverse()
  expect show.eldest() == crowned
}

test "a rider's quirk goes by its ticket, and so stays the same from beat to beat" {
  var show = Show(Layout.bridges.plan())
  for _ in 0..2 {
    for leg in show.legs { expect leg.quirk == random(leg.ticket) }
    show.advance(1, usual_bustle)
  }
}

test "riders who are cut off are painted gray, and the rest aren't" {
  var show = Show(Layout.bridges.plan())
  var plan = copy show.fair.plan
  plan.erase(vec2(0, 0), 3)
  for y in [-6, 6] { plan.erase(vec2(0, F32(y)), 3) }
  show.rebuild(plan)
  show.advance(5, usual_bustle)
  expect show.legs.count(leg => leg.outcome == :gray) > 15
  for leg in show.legs {
    color = leg.color(1)
    spread = max(color.r, max(color.g, color.b)) - min(color.r, min(color.g, color.b))
    expect (spread < 0.15) == (leg.outcome == :gray)
  }
}

test "a rider who gives up takes the color of the nearer ring, not the craze, and wins it crowned" {
  var ground = Sketch { gaps: [], shortcuts: [], rings: [11], tents: [] }.plan()
  var show = Show { fair: Fair(ground) }
  show.call_swarm(ground.spots[0])
  show.advance(1, 0)
  ground.erase(ground.spots[10].mix(ground.spots[11], 0.5), 0.1)
  show.rebuild(ground)
  show.advance(150, 0)
  expect show.legs.map(leg => leg.outcome) == [:gray] and show.eldest() is none

  // One ring is hung two tracks from the junction that it's entering, and the craze five.
  here = show.legs[0].lane.to
  way = if here <= 5 { 1 } else { -1 }
  ground.place_ring(:lemon, here + 5 * way)
  ground.place_ring(:mint, here + 2 * way)
  show.rebuild(ground)
  show.start_craze(:lemon)
  show.call_swarm(ground.spots[here + way])
  for tracks, outcome in [Outcome.closer, :closer, :won] {
    show.advance(1, 0)
    crowned = show.eldest() else panic("nobody wears the crown")
    expect crowned.ticket == 0 and crowned.color(1) == livery(:mint)
    expect (crowned.at, crowned.outcome) == (ground.spots[here + tracks * way], outcome)
  }
}

test "each winner throws sparks from its ring" {
  show = Show(Layout.bridges.plan())
  winners = show.legs.filter(leg => leg.outcome == :won)
  expect winners.size > 0
  for winner in winners {
    expect show.sparks.any(spark => spark.age == 0 and spark.from == winner.at)
  }
}

test "nobody is drawn standing still" {
  show = Show(Layout.carousels.plan())
  for leg in show.legs.filter(it => it.outcome is :closer | :deflected) {
    for k in 0..10 {
      expect (leg.place(F32(k + 1) / 10) - leg.place(F32(k) / 10)).length() > 0.005
    }
  }
}
