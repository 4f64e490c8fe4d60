// Builds and runs fairs as a visitor would.
import shading { Vec2, vec2 }
import ../rules/rider { Ring }
import ./box_office { usual_bustle }
import ./fair { Fair }
import ./passage { Passage }
import ./plan { Plan }
import ./survey { draw }
import ./tools { Tool }

// In beats, at the tempo that the page opens with.
pub const minute = 150

// As on the page, a ring that's pressed becomes the craze.
pub fn use_tool(edit running: Fair, tool: Tool, path: [Vec2]) {
  var ground = copy running.plan
  stroke = draw(edit ground, tool, path)
  running.rebuild(ground)
  if stroke is :carrying(ring) { running.office.start_craze(ring) }
}

// Five tracks, from x = 0 to about 5.
pub fn straight_line() -> Plan {
  var ground = Plan()
  draw(edit ground, :track, [vec2(0, 0), vec2(5.4, 0)])
  ground
}

// Lays a line of ten tracks, which runs from x = 0 to about 10.5.
pub fn lay_line(edit running: Fair, y: F32) {
  use_tool(edit running, :track, [vec2(0, y), vec2(10.6, y)])
}

// A line with a tent at its left end, and the lagoon ring at its right.
pub fn straight_ride() -> Fair {
  var ride = Fair(Plan())
  lay_line(edit ride, 0)
  use_tool(edit ride, :tent, [vec2(0, 0)])
  use_tool(edit ride, :ring, [vec2(10.5, 0)])
  ride
}

pub fn run(edit running: Fair, beats: Int) -> List<Passage> {
  var passages = List<Passage>()
  for _ in 0..beats { passages.append(running.beat(usual_bustle)) }
  passages
}

pub fn wins(passages: [Passage], ring: Ring) -> Int {
  passages.count(p => p.outcome == :won and p.rider.ring == ring)
}

pub fn gray_ones(passages: [Passage]) -> List<Passage> { passages.filter(p => p.outcome == :gray) }
