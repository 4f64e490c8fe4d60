// A fair in full swing: its plan, its riders and those who want to ride.
import shading { Vec2 }
import ../rules/course { Course }
import ../rules/mesh { Junction, Lane }
import ../rules/rider { Ring }
import ../rules/traffic { Traffic }
import ./box_office { BoxOffice, Bustle, Party }
import ./passage {
  Passage, are_newcomers, favor_elders, give_up_in_time, lead_to, oldest_is_eldest, start_from,
  yields_as_its_move_did,
}
import ./plan { Plan }
import ./taste

pub const swarm_radius: F32 = 1.3
const swarm_at_a_junction = 8

pub type Fair {
  pub readonly plan: Plan,
  pub readonly traffic: Traffic,
  pub office: BoxOffice,
  pub readonly beats: Int = 0,
}
  // The tracks and rings that are drawn are the ones that the riders go by.
  claim identical(@traffic.course.mesh, @plan.mesh)
  claim every ring: Ring {
    @traffic.course.routes.get(ring)?.goal == @plan.rings.get(ring)
  }

pub fn Fair.new(take ground: Plan, seed: Int = 1) -> Fair {
  claim identical(result.plan, old ground) and result.traffic.joined == 0
  claim result.traffic.pass is none

  Fair { traffic: Traffic(ground.course()), plan: ground, office: BoxOffice(seed) }
}

// Changes the fairground under the riders. Those whose ring has gone pick another that's in reach.
pub fn Fair.rebuild(edit self, take plan: Plan) {
  claim identical(@plan, old plan)
  claim @traffic.joined == old @traffic.joined and @traffic.won == old @traffic.won
  claim @traffic.pass == old @traffic.pass

  // Only those whose track has gone are lifted off, and the rest keep their lanes and their ages.
  claim every lane: Lane {
    @traffic.riders.get(lane)?.ticket
      == if @plan.mesh.has(lane) { (old @traffic.riders).get(lane)?.ticket } else { none }
  }

  // Each keeps its ring while that stands. If it's gone, it picks another once one is in reach.
  claim every lane, rider in @traffic.riders {
    (old @traffic.riders).get(lane) is some(before)
      and if @plan.rings.has(before.ring) {
        rider.ring == before.ring
      } else {
        @traffic.course.can_reach(rider.ring, lane.to)
          or not @traffic.course.can_reach_a_ring(lane.to)
      }
  }

  // No edit starts anyone's count of gray beats afresh.
  claim every lane, rider in @traffic.riders {
    rider.gray_beats == (old @traffic.riders).get(lane)?.gray_beats
  }

  // Nobody gives up a ring for one that they can't reach.
  claim every lane, rider in @traffic.riders {
    rider == (old @traffic.riders).get(lane) or @traffic.course.can_reach(rider.ring, lane.to)
  }

  // Nobody is left waiting in a tent that's gone, or where there's no track to join.
  claim every party in @office.parties {
    (@plan.tents.has(party.junction) or not (old @plan).tents.has(party.junction))
      and not @plan.mesh.exits(party.junction).is_empty()
  }

  @office.parties.retain(party => {
    has_lost_its_tent = @plan.tents.has(party.junction) and not plan.tents.has(party.junction)
    not has_lost_its_tent and not plan.mesh.exits(party.junction).is_empty()
  })

  @traffic.change_course(plan.course())
  @traffic.redirect()
  @plan = plan
}

// Only this moves the pass, and it changes nothing else.
pub fn Fair.toggle_pass(edit self, ticket: Int) {
  require ticket < @traffic.joined
  claim @traffic.pass == if old @traffic.pass == ticket { none } else { some(ticket) }
  claim identical(self, Fair { ..old self, traffic: @traffic })
  claim identical(@traffic.riders, old @traffic.riders) and @traffic.joined == old @traffic.joined

  @traffic.toggle_pass(ticket)
}

// Gathers a party at each junction near a place. It wants the craze if it can reach that, and
// otherwise a ring that it can.
pub fn Fair.call_swarm(edit self, at: Vec2) {
  for junction in @plan.junctions() {
    if (@plan.spots[junction] - at).length() > swarm_radius { continue }
    if @office.parties.any(party => party.junction == junction) { continue }
    rings = @traffic.course.rings_in_reach(junction)
    ring = rings.first_where(it => it == @office.craze) else rings.first() else continue
    @office.parties.push(Party { junction, ring, waiting: swarm_at_a_junction, abreast: 3 })
  }
}

// Those who are riding choose their exits first, and newcomers get only what's spare.
pub fn Fair.beat(edit self, bustle: Bustle) -> List<Passage> {
  claim identical(@plan, old @plan) and identical(@traffic.course, old @traffic.course)
  claim @traffic.pass == old @traffic.pass

  // Every rider goes through its junction, and gives way only to older riders and the holder of the
  // pass, never to a newcomer.
  spec riding = old @traffic.riders.size
  claim result.size >= riding and start_from(old @traffic, result[..riding])
  claim favor_elders(old @traffic, result[..riding])
  claim oldest_is_eldest(old @traffic, result[..riding])
  claim give_up_in_time(old @traffic, result[..riding])

  // The rest are newcomers, who are younger than them all.
  claim are_newcomers(result[riding..], old @traffic.joined)
  claim @traffic.joined == old @traffic.joined + result.size - riding

  // Riders and newcomers together leave one to an exit, and are then just where they're shown.
  claim lead_to(@traffic, result)
  claim every passage in result { passage.has_true_outcome(@traffic.course) }
  claim @traffic.lifted_off == old @traffic.lifted_off

  @beats += 1
  var passages = @move_riders()
  @office.beat(@plan, @traffic, bustle)
  giving_way = @office.tents_giving_way(@plan, @traffic.course)
  spec rides = passages
  for edit party in @office.parties {
    invariant passages.size >= riding and identical(passages[..riding], rides[..])
    invariant @traffic.joined == old @traffic.joined + passages.size - riding

    // The riders already hold their exits, so a newcomer can only get one that they left.
    invariant lead_to(@traffic, passages)

    party.beats_waited += 1
    if not giving_way.has(party.junction) { let_in(edit party, edit @traffic, edit passages) }
  }

  passages
}

fn Fair.move_riders(edit self) -> List<Passage> {
  claim identical(self, Fair { ..old self, traffic: @traffic })
  claim identical(@traffic.course, old @traffic.course) and @traffic.pass == old @traffic.pass
  claim @traffic.joined == old @traffic.joined and @traffic.lifted_off == old @traffic.lifted_off
  claim start_from(old @traffic, result) and lead_to(@traffic, result)
  claim favor_elders(old @traffic, result) and oldest_is_eldest(old @traffic, result)
  claim give_up_in_time(old @traffic, result)
  claim every ride in result { ride.has_true_outcome(@traffic.course) }

  moves =
    @traffic.beat((course, arrival, exit) => taste.appeal(@plan, course, arrival, exit, @beats))
  rides = moves.map(move => Passage.of(move, @traffic.course))
  prove every turn, ride in rides { ride.yields_only_by_right(rides, old @traffic) } by {
    yields_as_its_move_did(old @traffic, moves, rides, turn)
  }

  rides
}

// Newcomers try the exits that end nearest to their ring first. One who sets off the wrong way soon
// turns round, and chooses before any gray rider. A stream of those would pen the gray ones behind
// the tent, so nobody sets off the wrong way while one is near.
fn exits_to_try(party: Party, riding: Traffic) -> List<Lane> {
  claim every lane: Lane {
    if could_set_off(party, lane, riding.course) { result.has(lane) }
  }

  way = riding.course.routes.get(party.ring) else return []
  exits = riding.course.mesh.exits(party.junction)
  if party.junction != way.goal and exits.any(lane => is_gray_rider_due(riding, lane.to)) {
    return exits.filter(lane => way.is_closer(lane))
  }

  exits.sorted_by(lane => way.distances.get(lane.to) else 0)
}

// The party has someone to send, and the lane leads from its junction toward its ring.
spec fn could_set_off(party: Party, lane: Lane, course: Course) -> Bool {
  party.waiting > 0
    and party.abreast > 0
    and lane.from == party.junction
    and course.mesh.has(lane)
    and course.distance(party.ring, lane.from) is some(far)
    and course.distance(party.ring, lane.to) == far - 1
}

// Whether a gray rider enters this junction on the next beat.
fn is_gray_rider_due(riding: Traffic, junction: Junction) -> Bool {
  riding.course.mesh.exits(junction).any(out => {
    riding.riders.get(out.reversed()) is some(it) and not riding.course.can_reach(it.ring, junction)
  })
}

fn let_in(edit party: Party, edit riding: Traffic, edit passages: List<Passage>) {
  proved require lead_to(riding, passages)
  spec before = old passages.size
  claim identical(riding.course, old riding.course) and riding.lifted_off == old riding.lifted_off
  claim riding.pass == old riding.pass
  claim passages.size >= before and identical(passages[..before], (old passages)[..])
  claim are_newcomers(passages[before..], old riding.joined)
  claim riding.joined == old riding.joined + passages.size - before
  claim lead_to(riding, passages)
  claim every passage in passages[before..] { passage.has_true_outcome(riding.course) }

  // Whoever joins leaves the party, and someone does if a lane toward their ring is spare.
  claim party.waiting == old party.waiting - (passages.size - before)
  claim every lane: Lane {
    if could_set_off(old party, lane, riding.course) and not (old riding.riders).has(lane) {
      passages.size > before
    }
  }

  lanes = exits_to_try(party, riding)
  var joined = 0
  for turn, lane in lanes {
    invariant joined > 0
      or (identical(riding, old riding)
        and identical(party, old party)
        and every tried in lanes[..turn] {
          not could_set_off(party, tried, riding.course) or riding.riders.has(tried)
        })

    invariant riding.joined == old riding.joined + joined
    invariant lead_to(riding, passages)
    invariant every passage in passages[before..] { passage.has_true_outcome(riding.course) }

    if party.waiting == 0 or joined == party.abreast { break }
    newcomer = riding.admit(lane, party.ring) else continue
    party.waiting -= 1
    party.beats_waited = 0
    joined += 1
    passages.push(Passage {
      rider: newcomer,
      from: lane.from,
      at: lane.from,
      to: lane.to,
      outcome: :joined,
    })
  }
}
