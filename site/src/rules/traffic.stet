// Everyone who's riding. Other modules can only change it by these methods, so the rules that are
// claimed here hold whatever they do.
import ./contest
import ./course { Course, exit_keeps_reach }
import ./mesh { Lane }
import ./rider { Arrival, Exit, Move, Rider, Ring }

// Riders are kept by their lanes, so no two can ever share one. `pass` is the ticket that the
// golden pass was given to. No ticket is used twice, so once that rider has gone, nobody has it.
pub type Traffic {
  pub readonly course: Course,
  pub readonly riders: Map<Lane, Rider> = Map(),
  pub readonly joined: Int = 0,
  pub readonly won: Int = 0,
  pub readonly lifted_off: Int = 0,
  pub readonly pass: Int? = none,
}
  // Every rider is on a track.
  claim every lane, _ in @riders { @course.mesh.has(lane) }
  // Nobody appears from nowhere, or goes missing.
  claim @joined == @riders.size + @won + @lifted_off
  // No two riders are the same age, and the next newcomer will be younger than them all.
  claim every lane, rider in @riders {
    every other_lane, other in @riders { lane == other_lane or rider.ticket != other.ticket }
  }
  claim every _, rider in @riders { rider.ticket < @joined }
  // At most one rider has the pass, and no newcomer will find that it has it.
  claim every lane, rider in @riders {
    every other_lane, other in @riders {
      lane == other_lane or not (@pass == rider.ticket and @pass == other.ticket)
    }
  }
  claim if @pass is some(ticket) { ticket < @joined }

pub fn Traffic.new(take course: Course) -> Traffic {
  claim identical(result.course, old course) and result.riders.is_empty()
  claim result.joined == 0 and result.won == 0 and result.lifted_off == 0 and result.pass is none

  Traffic { course }
}

// Moves the pass to the rider who has this ticket, or takes it away if it's there already.
pub fn Traffic.toggle_pass(edit self, ticket: Int) {
  require ticket < @joined
  claim @pass == if old @pass == ticket { none } else { some(ticket) }
  claim identical(self, Traffic { ..old self, pass: @pass })

  @pass = if @pass == ticket { none } else { some(ticket) }
}

// Lets a newcomer onto a lane, if it's spare and their ring can be reached.
pub fn Traffic.admit(edit self, lane: Lane, ring: Ring) -> Rider? {
  spec is_spare = (old @course).mesh.has(lane) and not (old @riders).has(lane)
  claim (result is not none) == (is_spare and @course.can_reach(ring, lane.from))
  claim if result is some(newcomer) {
    newcomer == Rider { ticket: old @joined, ring } and @riders.get(lane) == newcomer
  } else {
    identical(self, old self)
  }

  // Nobody ever joins for a ring that they can't reach.
  claim if result is some(newcomer) { not @course.is_gray(Arrival { rider: newcomer, lane }) }

  claim every other: Lane {
    other == lane or @riders.get(other) == (old @riders).get(other)
  }

  // The newcomer is counted once, and nothing else changes.
  claim @joined == old @joined + if result is none { 0 } else { 1 }
  claim identical(self, Traffic { ..old self, riders: @riders, joined: @joined })

  if not @course.mesh.has(lane) or @riders.has(lane) { return none }
  if not @course.can_reach(ring, lane.from) { return none }
  rider = Rider { ticket: @joined, ring }
  @riders[lane] = rider
  @joined += 1
  rider
}

// Takes every rider through the junction ahead of it, and returns what each did there. Those who
// give up do so first, so every rule here goes by their new rings.
pub fn Traffic.beat(edit self, appeal: pure fn(Course, Arrival, Exit) -> Int) -> List<Move> {
  claim identical(@course, old @course) and @pass == old @pass

  // Every rider that enters a junction leaves it, one to an exit.
  claim result.size == old @riders.size and contest.are_apart(result)
  claim every lane, rider in old @riders {
    any move in result { move.arrival == @course.arrival(lane, rider) }
  }

  claim every move in result {
    (old self).is_due(move.arrival) and @course.allows(move.arrival, move.exit)
  }

  // Each is then on the lane that it took, unless it took its ring, and nobody else is riding.
  claim every move in result {
    if move.exit is :track(lane) { @riders.get(lane) == move.arrival.rider }
  }

  claim @riders.size == result.count(move => move.exit is :track(_))
  claim @won == old @won + result.count(move => move.exit is :ring(_))
  claim @joined == old @joined and @lifted_off == old @lifted_off

  // Taking an exit neither cuts a rider off from its ring, nor finds it a way there.
  claim every move in result {
    if move.exit is :track(lane) {
      @course.is_gray(Arrival { ..move.arrival, lane }) == @course.is_gray(move.arrival)
    }
  }

  // If a rider is deflected, every exit that would have taken it closer went to someone who has the
  // right of way over it.
  claim every move in result { (old self).yields_only_by_right(result, move) }

  // The oldest rider whose ring can be reached takes it, or gets closer to it, whoever has the
  // pass.
  claim every move in result {
    if (old self).is_eldest(move.arrival) { @course.gets_closer(move.arrival, move.exit) }
  }

  // That rider can be told from the moves alone, whatever order they're in.
  claim every move in result {
    (old self).is_eldest(move.arrival) or @course.is_gray(move.arrival) or any other in result {
      not @course.is_gray(other.arrival) and other.arrival.rider.ticket < move.arrival.rider.ticket
    }
  }

  queue = @queue()
  moves = contest.hold(@course, queue, (arrival, exit) => appeal(@course, arrival, exit))

  // Only the holder can be ahead of the eldest, and it can't take both of the eldest's ways.
  prove every turn, move in moves {
    if turn > 0 and @is_eldest(move.arrival) { turn == 1 and @course.has_choice(move.arrival) }
  } by {
    only_holder_is_ahead(self, queue, turn)
  }

  prove every move in moves {
    if @is_eldest(move.arrival) { @course.is_progress(move.arrival, move.exit) }
  }

  prove every turn, move in moves { @yields_only_by_right(moves, move) } by {
    earlier_has_right_of_way(self, moves, turn)
  }

  // Without this step, the proof that nobody turns gray takes a long search.
  prove every move in moves {
    if move.exit is :track(lane) {
      @course.is_gray(Arrival { ..move.arrival, lane }) == @course.is_gray(move.arrival)
    }
  } by {
    exit_keeps_reach(@course, move.arrival, move.exit)
  }

  @riders = riders_after(moves)
  @won += moves.size - @riders.size
  moves
}

// The older rider has it, unless one has the pass. The holder has it over everyone but an eldest
// who has just one way to get closer. A gray rider never has it.
pub spec fn Traffic.has_right_of_way(self, rival: Arrival, over: Arrival) -> Bool {
  not @course.is_gray(rival)
    and if @pass == over.rider.ticket {
      @is_eldest_with_one_way(rival)
    } else if @pass == rival.rider.ticket {
      not @is_eldest_with_one_way(over)
    } else {
      rival.rider.ticket < over.rider.ticket
    }
}

pub spec fn Traffic.is_eldest_with_one_way(self, arrival: Arrival) -> Bool {
  @is_eldest(arrival) and not @course.has_choice(arrival)
}

pub spec fn Traffic.yields_only_by_right(self, moves: [Move], move: Move) -> Bool {
  @course.is_progress(move.arrival, move.exit) or every exit: Exit {
    if @course.allows(move.arrival, exit) and @course.is_progress(move.arrival, exit) {
      any rival in moves {
        rival.exit == exit and @has_right_of_way(rival.arrival, move.arrival)
      }
    }
  }
}

proof fn earlier_has_right_of_way(traffic: Traffic, moves: [Move], turn: Int) {
  require 0 <= turn < moves.size and contest.is_fair(traffic.course, moves, turn)
  require traffic.course.is_gray(moves[turn].arrival) or every earlier in 0..turn {
    traffic.has_right_of_way(moves[earlier].arrival, moves[turn].arrival)
  }

  claim traffic.yields_only_by_right(moves, moves[turn])
}

proof fn only_holder_is_ahead(traffic: Traffic, queue: [Arrival], turn: Int) {
  require 0 <= turn < queue.size and every arrival in queue { traffic.is_due(arrival) }
  require every i, a in queue {
    every j, b in queue { i == j or a.rider.ticket != b.rider.ticket }
  }

  require traffic.course.is_gray(queue[turn])
    or every earlier in 0..turn { traffic.has_right_of_way(queue[earlier], queue[turn]) }

  claim if turn > 0 and traffic.is_eldest(queue[turn]) {
    turn == 1 and traffic.course.has_choice(queue[turn])
  }

  if turn > 0 and traffic.is_eldest(queue[turn]) {
    prove traffic.pass == queue[0].rider.ticket
    prove traffic.pass == queue[turn - 1].rider.ticket
  }
}

// This is one of the riders, as it will enter its junction on the next beat.
pub spec fn Traffic.is_due(self, arrival: Arrival) -> Bool {
  @riders.get(arrival.lane) is some(rider) and arrival == @course.arrival(arrival.lane, rider)
}

// The rider can reach its ring, and everyone else who can is younger.
pub spec fn Traffic.is_eldest(self, arrival: Arrival) -> Bool {
  not @course.is_gray(arrival) and every lane, rider in @riders {
    arrival.rider.ticket <= rider.ticket or @course.is_gray(@course.arrival(lane, rider))
  }
}

// The order in which riders choose: by age, but with the gray ones last. No exit is any use to
// them, so they mustn't take one that somebody needs. The holder of the pass goes ahead of its
// elders. But the eldest has to get closer, so it stays in front unless it has an exit to spare.
pub fn Traffic.queue(self) -> List<Arrival> {
  claim result.size == @riders.size
  claim every arrival in result { @is_due(arrival) }
  claim every lane, rider in @riders { result.has(@course.arrival(lane, rider)) }
  claim every i, a in result {
    every j, b in result {
      i == j or (a.lane != b.lane and a.rider.ticket != b.rider.ticket)
    }
  }

  claim every i, a in result {
    every j, b in result {
      if i < j and not @course.is_gray(b) { @has_right_of_way(a, b) }
    }
  }

  claim every arrival in result {
    @is_eldest(arrival) or @course.is_gray(arrival) or any other in result {
      not @course.is_gray(other) and other.rider.ticket < arrival.rider.ticket
    }
  }

  // The pass changes nobody's place but the holder's.
  claim every i, a in result {
    every j, b in result {
      if i < j and @pass != a.rider.ticket and @pass != b.rider.ticket {
        (@course.is_gray(a), a.rider.ticket) < (@course.is_gray(b), b.rider.ticket)
      }
    }
  }

  arrivals = @riders.map((lane, rider) => @course.arrival(lane, rider))
  eldest = arrivals.filter(it => not @course.is_gray(it)).min_by(it => it.rider.ticket)
  in_front = if eldest is some(it) and not @course.has_choice(it) {
    some(it.rider.ticket)
  } else {
    none
  }

  arrivals.sorted_by(arrival => {
    ticket = arrival.rider.ticket
    (@course.is_gray(arrival), in_front != ticket, @pass != ticket, ticket)
  })
}

fn riders_after(moves: [Move]) -> Map<Lane, Rider> {
  proved require contest.are_apart(moves)
  claim result.size == moves.count(move => move.exit is :track(_))
  claim every move in moves {
    if move.exit is :track(lane) { result.get(lane) == move.arrival.rider }
  }

  claim every lane, rider in result {
    any move in moves { move.exit == :track(lane) and move.arrival.rider == rider }
  }

  var riders = Map<Lane, Rider>()
  for move in moves {
    if move.exit is :track(lane) { riders[lane] = move.arrival.rider }
  }

  riders
}

// Changes the tracks and the rings. A rider whose track has gone is lifted off.
pub fn Traffic.change_course(edit self, take course: Course) {
  claim identical(@course, old course) and @joined == old @joined and @won == old @won
  claim @pass == old @pass
  claim every lane: Lane {
    @riders.get(lane) == if @course.mesh.has(lane) { (old @riders).get(lane) } else { none }
  }

  before = @riders.size
  @riders.retain((lane, _) => course.mesh.has(lane))
  @lifted_off += before - @riders.size
  @course = course
}

// Riders whose ring has gone pick another that they can reach. If there's none, they go on wanting
// the old one, which may be put back. They keep their places, their ages and their counts.
pub fn Traffic.redirect(edit self) {
  claim identical(self, Traffic { ..old self, riders: @riders })
  claim @riders.size == old @riders.size
  claim every lane, rider in old @riders {
    @riders.get(lane) is some(now)
      and now == Rider { ..rider, ring: now.ring }
      and if not @course.routes.has(rider.ring) and @course.can_reach_a_ring(lane.to) {
        @course.can_reach(now.ring, lane.to)
      } else {
        now.ring == rider.ring
      }
  }

  for lane, edit rider in @riders {
    if @course.routes.has(rider.ring) { continue }
    rider.ring = @course.rings_in_reach(lane.to).first() else continue
  }
}
