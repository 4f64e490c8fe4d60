// Which exit a rider likes best, when the rules leave it a choice. Everyone who's deflected leans
// the same way around their ring, and that's all it takes to make a whirlpool.
import shading { random }
import ../rules/course { Course }
import ../rules/rider { Arrival, Exit, Ring }
import ./plan { Plan }

// 1 for clockwise, and -1 for the other way.
pub table spin(ring: Ring) -> F32 {
  :lagoon => 1
  else    => -1
}

// `beat` varies a rider's whims, so that it doesn't go round the same loop for ever.
pub fn appeal(ground: Plan, course: Course, arrival: Arrival, exit: Exit, beat: Int) -> Int {
  :track(lane) = exit else return 0
  whim = random(arrival.rider.ticket * 7919 + lane.to * 31 + beat)

  // Nothing pulls a gray rider back, so any lean would heap them all up on one side. It goes by
  // whim alone, but seldom turns round, so that it gets to the far end of a long line.
  if course.is_gray(arrival) {
    return (whim * 100).to_int_clamped() - if lane == arrival.lane.reversed() { 80 } else { 0 }
  }

  (ring, here, heading) = (arrival.rider.ring, ground.spots[lane.from], ground.heading(lane))
  outward = (here - (ground.ring_spot(ring) else here)).normalize_or_zero()
  around = heading.dot(outward.perpendicular()) * spin(ring)
  onward = heading.dot(ground.heading(arrival.lane))
  (around * 100 + onward * 25 + whim * 25).to_int_clamped()
}
