import ./box_office { beats_in_a_craze, usual_bustle }
import ./layouts { Layout }

fn carousels_after(beats: Int) -> Fair {
  var fair = Fair(Layout.carousels.plan())
  for _ in 0..beats { _ = fair.beat(usual_bustle) }
  fair
}

test "a craze makes a whirlpool, in which near misses go round the ring one way" {
  var fair = carousels_after(90)
  passages = fair.beat(usual_bustle)
  misses = passages.filter(p => p.rider.ring == :lagoon and p.outcome == :deflected)
  backward = misses.filter(p => clockwise_travel(fair, p) < -0.7)
  expect misses.count(p => clockwise_travel(fair, p) > 0.7) > max(30, 3 * backward.size)

  // At a full junction, somebody has to take the exit that goes the wrong way round.
  for miss in backward {
    expect passages.any(p => p.at == miss.at and clockwise_travel(fair, p) > 0.7)
  }
}

// How far a passage goes around the middle of the field.
fn clockwise_travel(fair: Fair, passage: Passage) -> F32 {
  fair.plan.spots[passage.at].normalize_or_zero().cross(fair.plan.spots[passage.to])
}

test "a crowded ring takes exactly one rider on each beat" {
  var fair = carousels_after(60)
  for _ in 0..10 {
    expect fair.beat(usual_bustle).count(p => p.rider.ring == :lagoon and p.outcome == :won) == 1
  }
}

test "the craze moves on to the next ring" {
  var fair = carousels_after(beats_in_a_craze)
  expect fair.office.craze == :lagoon
  _ = fair.beat(usual_bustle)
  expect fair.office.craze == :lemon
}

test "once the tents shut, everybody gets their ring" {
  var fair = carousels_after(40)
  for _ in 0..250 { _ = fair.beat(0) }
  expect fair.traffic.won == fair.traffic.joined > 100
}

test "each passage begins where that rider's last one ended" {
  var fair = carousels_after(30)
  (earlier, later) = (fair.beat(usual_bustle), fair.beat(usual_bustle))
  left = earlier.filter(p => p.outcome != :won).map(p => (p.rider.ticket, p.at, p.to))
  entered = later.filter(p => p.outcome != :joined).map(p => (p.rider.ticket, p.from, p.at))
  expect left.sorted() == entered.sorted()
}
