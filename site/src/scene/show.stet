// Plays a fair in time, and remembers whatever the picture needs and the rules don't.
import math { tau }
import shading { Vec2, gray, random }
import ../fair/box_office { Bustle, usual_bustle }
import ../fair/fair { Fair }
import ../fair/passage { Passage }
import ../fair/plan { Plan }
import ../fair/taste
import ../rules/rider { Ring }
import ../rules/traffic { Traffic }
import ./leg { Leg }
import ./marks { Spark }
import ./paint { Instant, livery }
import ./trails { Curl, Tail }

// A fair opens this many beats in, so that the first picture has a whirlpool.
pub const head_start = 70
const beats_in_a_turn = 240

// A press with the pass is meant for a rider who's drawn this close to it.
const reach_of_pass: F32 = 0.5

// `blushes` has each rider's, by its ticket, as it will be when this beat ends.
pub type Show {
  pub readonly fair: Fair,
  pub readonly legs: List<Leg> = [],
  pub readonly tails: List<Tail> = [],
  pub readonly curls: List<Curl> = [],
  pub readonly sparks: List<Spark> = [],
  blushes: Map<Int, F32> = Map(),
  phase: F32 = 0,
}
  // Nobody is drawn on a track that isn't there.
  claim every leg in @legs { @fair.plan.mesh.has(leg.lane) }

pub fn Show.new(take plan: Plan) -> Show {
  claim result.fair.traffic.pass is none

  var show = Show { fair: Fair(plan) }
  show.advance(head_start, usual_bustle)
  show
}

pub fn Show.advance(edit self, beats: F32, bustle: Bustle) {
  claim @fair.traffic.pass == old @fair.traffic.pass

  @phase += beats
  while @phase >= 1 {
    @phase -= 1
    @beat(bustle)
  }
}

// Those who are lifted off leave the picture at once, since the fair may be paused.
pub fn Show.rebuild(edit self, take plan: Plan) {
  claim @fair.traffic.pass == old @fair.traffic.pass

  @legs.retain(leg => plan.mesh.has(leg.lane))
  @tails.retain(tail => plan.mesh.has(tail.leg.lane))
  @fair.rebuild(plan)
}

pub fn Show.call_swarm(edit self, at: Vec2) { @fair.call_swarm(at) }

pub fn Show.start_craze(edit self, ring: Ring) { @fair.office.start_craze(ring) }

// Gives the pass to the rider who's drawn nearest to a place, or takes it away if that's the
// holder.
pub fn Show.toggle_pass_near(edit self, at: Vec2) {
  claim identical(@fair.plan, old @fair.plan)
    and identical(@fair.traffic.riders, old @fair.traffic.riders)

  nearest = @legs.min_by(leg => (leg.place(@phase) - at).length()) else return
  if (nearest.place(@phase) - at).length() <= reach_of_pass { @fair.toggle_pass(nearest.ticket) }
}

pub fn Show.instant(self, pixel: F32) -> Instant {
  turn = (F32(@fair.beats % beats_in_a_turn) + @phase) / beats_in_a_turn * tau
  Instant { phase: @phase, turn, pixel }
}

// The leg of the oldest rider who can reach its ring.
pub fn Show.eldest(self) -> Leg? {
  claim is_oldest_under_way(result, @legs)

  @legs.filter(leg => leg.outcome is not :gray | :joined).min_by(leg => leg.ticket)
}

// The leg of the rider who has the pass. A winner has it until it has vanished into its ring.
pub fn Show.holder(self) -> Leg? { @legs.first_where(leg => @fair.traffic.pass == leg.ticket) }

fn Show.beat(edit self, bustle: Bustle) {
  @tails = @legs.map(leg => Tail { leg, age: 1 })
  holder = @holder()
  passages = @move_on(bustle)
  @tails.append(@legs.map(leg => Tail { leg, age: 0 }))
  for edit curl in @curls { curl.age += 1 }
  @curls.retain(curl => not curl.has_faded())
  for ring in Ring.all { @shed_curls(ring, passages) }
  @throw_sparks()
  if holder is some(leg) and leg.outcome == :won { @sparks.append(marks.burst_of_gold(leg)) }
  @blushes = Map.of(passages, passage => (passage.rider.ticket, @blush_after(passage)))
}

// Runs a beat of the fair, and gives each of its passages a leg.
fn Show.move_on(edit self, bustle: Bustle) -> List<Passage> {
  spec before = old @fair.traffic
  claim @legs.size == result.size and @fair.traffic.pass == before.pass
  claim every k, leg in @legs { shows(leg, result[k], @fair.plan) }
  claim crowns_the_eldest(@eldest(), before, result, @legs)

  passages = @fair.beat(bustle)
  @legs = passages.map(passage => @leg_of(passage))
  passages
}

// Unless everyone is gray, the crown is on the oldest rider who isn't.
spec fn crowns_the_eldest(
  crowned: Leg?,
  before: Traffic,
  passages: [Passage],
  legs: [Leg],
) -> Bool {
  if crowned is some(wearer) {
    any k, leg in legs {
      identical(leg, wearer)
        and k < passages.size
        and before.is_due(passages[k].arrival())
        and before.is_eldest(passages[k].arrival())
    }
  } else {
    every lane, rider in before.riders { before.course.is_gray(before.course.arrival(lane, rider)) }
  }
}

spec fn is_oldest_under_way(crowned: Leg?, legs: [Leg]) -> Bool {
  if crowned is some(oldest) {
    oldest.outcome is not :gray | :joined
      and (any leg in legs { identical(leg, oldest) })
      and every leg in legs {
        leg.outcome is :gray | :joined or oldest.ticket <= leg.ticket
      }
  } else {
    every leg in legs { leg.outcome is :gray | :joined }
  }
}

// The leg goes by the places of the passage's three junctions, and has its rider and its outcome.
spec fn shows(leg: Leg, passage: Passage, plan: Plan) -> Bool {
  leg.ticket == passage.rider.ticket
    and leg.outcome == passage.outcome
    and leg.lane == passage.lane()
    and identical(some(leg.from), plan.spots.get(passage.from))
    and identical(some(leg.at), plan.spots.get(passage.at))
    and identical(some(leg.to), plan.spots.get(passage.to))
}

// The more of a ring's riders are deflected, the farther its whirlpool reaches.
fn Show.shed_curls(edit self, ring: Ring, passages: [Passage]) {
  eye = @fair.plan.ring_spot(ring) else return
  misses = passages.filter(passage => passage.rider.ring == ring and passage.outcome == :deflected)
  reach = 0.8 + F32(misses.size).sqrt() * 0.5
  for miss in misses {
    leg = @leg_of(miss)
    is_near = (leg.at - eye).length() < reach
    @curls.push(if is_near { Curl.around(eye, taste.spin(ring), leg) } else { Curl.beside(leg) })
  }
}

fn Show.throw_sparks(edit self) {
  for edit spark in @sparks { spark.age += 1 }
  @sparks.retain(spark => spark.age < marks.beats_of_sparks)
  @sparks.append(@legs.filter(leg => leg.outcome == :won).flat_map(marks.burst))
}

fn Show.leg_of(self, passage: Passage) -> Leg {
  spots = @fair.plan.spots
  color = livery(passage.rider.ring)
  Leg {
    ticket: passage.rider.ticket,
    from: spots[passage.from],
    at: spots[passage.at],
    to: spots[passage.to],
    lane: passage.lane(),
    outcome: passage.outcome,
    livery: if passage.outcome == :gray { color.mix(gray(0.3), 0.85) } else { color },
    blush_before: @blush_before(passage),
    blush_after: @blush_after(passage),
    quirk: random(passage.rider.ticket),
  }
}

fn Show.blush_before(self, passage: Passage) -> F32 { @blushes.get(passage.rider.ticket) else 0 }

fn Show.blush_after(self, passage: Passage) -> F32 {
  if passage.outcome == :deflected { 1 } else { @blush_before(passage) * 0.35 }
}
