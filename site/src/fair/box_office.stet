// Decides who wants to ride. Riders come in parties, and one ring at a time is all the rage.
import random { Rng }
import ../rules/course { Course }
import ../rules/mesh { Junction }
import ../rules/rider { Ring }
import ../rules/traffic { Traffic }
import ./plan { Plan }

pub const beats_in_a_craze = 180
const beats_of_bad_luck = 75

// How full the tents try to keep the fair. At 0 they're shut.
pub type Bustle = Int where 0 <= it <= 10
pub const usual_bustle = 4

// People who are waiting at a junction for exits to be spare. They aren't riders yet. At most
// `abreast` of them join on one beat. `beats_waited` counts from when the last of them did.
pub data Party { junction: Junction, ring: Ring, waiting: Int, abreast: Int, beats_waited: Int = 0 }

// `beats_empty` has how long each tent that can reach a ring has been without a party.
pub type BoxOffice {
  pub parties: List<Party> = [],
  pub readonly craze: Ring? = none,
  beats_of_craze_left: Int = 0,
  beats_empty: Map<Junction, Int> = Map(),
  rng: Rng,
}

pub fn BoxOffice.new(seed: Int) -> BoxOffice { BoxOffice { rng: random.new(seed) } }

pub fn BoxOffice.start_craze(edit self, ring: Ring) {
  (@craze, @beats_of_craze_left) = (ring, beats_in_a_craze)
}

pub fn BoxOffice.beat(edit self, ground: Plan, riding: Traffic, bustle: Bustle) {
  @follow_fashion(ground)
  @parties.retain(party => {
    party.waiting > 0
      and riding.course.can_reach(party.ring, party.junction)
      and not ground.mesh.exits(party.junction).is_empty()
  })

  open = ground.tents.filter(tent => not riding.course.rings_in_reach(tent).is_empty())
  idle = open.filter(tent => @parties.all(party => party.junction != tent))
  @beats_empty = Map.of(idle, tent => (tent, (@beats_empty.get(tent) else 0) + 1))
  wanted =
    ground.rings.keys().filter(ring => @following(ring, riding) < @quota(ring, ground, bustle))

  // Tents get parties by lot, but one could go on losing that for half an hour.
  unlucky = idle.filter(tent => {
    @beats_empty[tent] > beats_of_bad_luck and wanted.any(it => riding.course.can_reach(it, tent))
  })

  tent = unlucky.max_by(it => @beats_empty[it]) else @rng.choice(idle) else return
  ring = @rng.choice(riding.course.rings_in_reach(tent).filter(it => wanted.has(it))) else return
  @beats_empty[tent] = 0
  abreast = if ring == @craze { 2 } else { 1 }
  waiting = min(@rng.between(6, 12) * abreast, @quota(ring, ground, bustle))
  @parties.push(Party { junction: tent, ring, waiting, abreast })
}

// Lanes come spare at the rings, so the nearest tents could take them all for ever. These tents let
// nobody out, since another on their island is out of patience and has waited longer.
pub fn BoxOffice.tents_giving_way(self, ground: Plan, course: Course) -> List<Junction> {
  in_tents = @parties.filter(party => ground.tents.has(party.junction))
  overdue = in_tents.filter(party => party.is_out_of_patience(course))
  in_tents
    .filter(party => {
      overdue.any(other => {
        other.beats_waited > party.beats_waited and course.can_reach(other.ring, party.junction)
      })
    })
    .map(party => party.junction)
}

// A whirlpool can cover a tent for a while and then move on, which takes longer on a larger island.
fn Party.is_out_of_patience(self, course: Course) -> Bool {
  course.routes.get(@ring) is some(way) and @beats_waited >= 2 * way.distances.size
}

// When a craze runs out, or its ring goes, the next ring has a turn.
fn BoxOffice.follow_fashion(edit self, ground: Plan) {
  @beats_of_craze_left -= 1
  rings = Ring.all.filter(ring => ground.rings.has(ring))
  place = rings.find_where(ring => ring == @craze)
  if rings.is_empty() {
    @craze = none
  } else if place is none or @beats_of_craze_left <= 0 {
    @start_craze(rings[((place else -1) + 1) % rings.size])
  }
}

// How many are riding to a ring, or waiting to. Those who are cut off from it don't count.
fn BoxOffice.following(self, ring: Ring, riding: Traffic) -> Int {
  riding.riders.count(
    (lane, someone) => someone.ring == ring and riding.course.can_reach(ring, lane.to)
  ) + @parties.filter(party => party.ring == ring).sum(party => party.waiting)
}

// The tents stop selling a ring's tickets at this many, which grows with the fairground.
fn BoxOffice.quota(self, ring: Ring, ground: Plan, bustle: Bustle) -> Int {
  (ground.junctions().size * bustle).ceil_div(if ring == @craze { 6 } else { 50 })
}
