// What's drawn of a beat. The rules are stated here once more, in those terms, and `Fair.beat`
// claims them.
import ../rules/course { Course }
import ../rules/mesh { Junction, Lane }
import ../rules/rider { Arrival, Exit, Move, Rider }
import ../rules/traffic { Traffic }

pub type Outcome = joined | closer | deflected | gray | won

// What one rider did at one junction. `from` is `at` for a newcomer, and so is `to` for a winner.
pub data Passage { rider: Rider, from: Junction, at: Junction, to: Junction, outcome: Outcome }

pub fn Passage.of(move: Move, course: Course) -> Passage {
  proved require course.allows(move.arrival, move.exit)
  claim result.arrival() == move.arrival and result.exit() == move.exit
  claim result.has_true_outcome(course)

  lane = move.arrival.lane
  (to, outcome) = match move.exit {
    :ring(_) => (lane.to, Outcome.won)
    :track(out) if course.is_gray(move.arrival) => (out.to, Outcome.gray)
    :track(out) if course.is_progress(move.arrival, move.exit) => (out.to, Outcome.closer)
    :track(out) => (out.to, Outcome.deflected)
  }

  Passage { rider: move.arrival.rider, from: lane.from, at: lane.to, to, outcome }
}

// ## One passage

// The last lane that the rider was on.
pub fn Passage.lane(self) -> Lane {
  if @outcome == :won { Lane { from: @from, to: @at } } else { Lane { from: @at, to: @to } }
}

pub spec fn Passage.arrival(self) -> Arrival {
  Arrival { rider: @rider, lane: Lane { from: @from, to: @at } }
}

pub spec fn Passage.exit(self) -> Exit {
  if @outcome == :won { :ring(@rider.ring) } else { :track(Lane { from: @at, to: @to }) }
}

// It leaves by a real exit, and only blushes, is gray or wins if it should.
pub spec fn Passage.has_true_outcome(self, course: Course) -> Bool {
  course.allows(@arrival(), @exit()) and match @outcome {
    :joined => @from == @at and course.can_reach(@rider.ring, @at)
    :closer => course.gets_closer(@arrival(), @exit())
    :deflected => not course.is_gray(@arrival()) and not course.gets_closer(@arrival(), @exit())
    :gray => course.is_gray(@arrival())
    :won => @to == @at and course.gets_closer(@arrival(), @exit())
  }
}

// ## The passages of one beat

// There's one passage for each rider of this traffic, which comes in by that rider's lane.
pub spec fn start_from(traffic: Traffic, rides: [Passage]) -> Bool {
  rides.size == traffic.riders.size
    and (every ride in rides { ride.outcome != :joined and traffic.is_due(ride.arrival()) })
    and every lane, rider in traffic.riders {
      any ride in rides { ride.arrival() == traffic.course.arrival(lane, rider) }
    }
}

// Each keeps its age, and counts this beat if it's gray. None is gray for more than 150 in a row
// while it can reach some ring, and none gives up a ring that it can reach.
pub spec fn give_up_in_time(traffic: Traffic, rides: [Passage]) -> Bool {
  every ride in rides {
    traffic.riders.get(ride.arrival().lane) is some(before)
      and ride.rider.ticket == before.ticket
      and ride.rider.gray_beats == (if ride.outcome == :gray { before.gray_beats + 1 } else { 0 })
      and (ride.rider.gray_beats <= 150 or not traffic.course.can_reach_a_ring(ride.at))
      and (ride.rider.ring == before.ring or not traffic.course.can_reach(before.ring, ride.at))
  }
}

// They all join, with tickets that count up from this one.
pub spec fn are_newcomers(passages: [Passage], ticket: Int) -> Bool {
  every k, passage in passages {
    passage.outcome == :joined and passage.rider.ticket == ticket + k
  }
}

// No two share an exit. Each is on the lane that it took, unless it won, and nobody else is riding.
pub spec fn lead_to(traffic: Traffic, passages: [Passage]) -> Bool {
  (every i, a in passages {
    every j, b in passages { i == j or a.exit() != b.exit() }
  })
    and (every passage in passages {
      if passage.exit() is :track(lane) { traffic.riders.get(lane) == passage.rider }
    })
    and traffic.riders.size == passages.count(passage => passage.outcome != :won)
}

// If it's deflected, every exit that leads closer went to one of these who has the right of way.
pub spec fn Passage.yields_only_by_right(self, rides: [Passage], traffic: Traffic) -> Bool {
  @outcome != :deflected or every exit: Exit {
    if traffic.course.allows(@arrival(), exit) and traffic.course.gets_closer(@arrival(), exit) {
      any rival in rides {
        rival.exit() == exit and traffic.has_right_of_way(rival.arrival(), @arrival())
      }
    }
  }
}

// That holds, and the oldest rider who can reach its ring gets closer.
pub spec fn favor_elders(traffic: Traffic, rides: [Passage]) -> Bool {
  every ride in rides {
    ride.yields_only_by_right(rides, traffic)
      and if traffic.is_eldest(ride.arrival()) { ride.outcome is :closer | :won }
  }
}

// The oldest of those that aren't gray is the oldest rider's who can reach its ring. The crown goes
// by this.
pub spec fn oldest_is_eldest(traffic: Traffic, rides: [Passage]) -> Bool {
  every ride in rides {
    traffic.is_eldest(ride.arrival()) or ride.outcome == :gray or any other in rides {
      other.outcome != :gray and other.rider.ticket < ride.rider.ticket
    }
  }
}

pub proof fn yields_as_its_move_did(traffic: Traffic, moves: [Move], rides: [Passage], turn: Int) {
  require 0 <= turn < moves.size == rides.size and rides[turn].has_true_outcome(traffic.course)
  require every i, move in moves {
    rides[i].arrival() == move.arrival and rides[i].exit() == move.exit
  }

  require traffic.yields_only_by_right(moves, moves[turn])
  claim rides[turn].yields_only_by_right(rides, traffic)
}
