// The contest for exits, which is held at every junction on every beat.
import ./course { Course }
import ./rider { Arrival, Exit, Move }

// Gives each rider of the queue, in turn, the best exit that's left. `appeal` only settles ties
// among the exits that lead closer, or among those that don't, so no taste can break a rule.
pub fn hold(course: Course, queue: [Arrival], appeal: pure fn(Arrival, Exit) -> Int) -> List<Move> {
  proved require every arrival in queue { course.mesh.has(arrival.lane) }
  proved require every i, a in queue {
    every j, b in queue { i == j or a.lane != b.lane }
  }

  // Everyone who enters a junction leaves it,
  claim result.size == queue.size
  claim every i, move in result {
    move.arrival == queue[i] and course.allows(move.arrival, move.exit)
  }

  // one to an exit,
  claim are_apart(result)

  // and nobody is deflected unless earlier riders took every exit that leads closer.
  claim every i in 0..result.size { is_fair(course, result, i) }

  // So the first in line is never deflected, unless it's gray.
  claim if queue.first() is some(first) {
    course.is_gray(first) or course.is_progress(first, result[0].exit)
  }

  var moves = List<Move>(), taken = Set<Exit>()

  // For the proof that an exit is always left, each waiting rider has one in reserve. At first
  // that's the way it came. Whoever takes another's reserve hands over its own.
  spec var reserves = queue.map(arrival => Exit.track(arrival.lane.reversed()))
  for turn, arrival in queue {
    invariant moves.size == turn and reserves.size == queue.size and are_apart(moves)
    invariant every i, move in moves {
      move.arrival == queue[i] and course.allows(move.arrival, move.exit)
    }

    invariant every exit: Exit {
      taken.has(exit) == any move in moves { move.exit == exit }
    }

    invariant every i in 0..turn { is_fair(course, moves, i) }
    invariant every i in turn..queue.size {
      reserves[i] is :track(_)
        and course.allows(queue[i], reserves[i])
        and not taken.has(reserves[i])
    }

    invariant every i in turn..queue.size {
      every j in turn..i { reserves[i] != reserves[j] }
    }

    spare = course.exits(arrival).filter(exit => not taken.has(exit))
    prove spare.has(reserves[turn])
    chosen = best_of(spare, course, arrival, appeal)
    taken.add(chosen)
    moves.push(Move { arrival, exit: chosen })
    spec reserves =
      reserves.map(reserve => if reserve == chosen { reserves[turn] } else { reserve })
  }

  moves
}

fn best_of(
  exits: [Exit],
  course: Course,
  arrival: Arrival,
  appeal: pure fn(Arrival, Exit) -> Int,
) -> Exit {
  proved require not exits.is_empty()
  claim exits.has(result)
  claim course.is_progress(arrival, result)
    or every exit in exits { not course.is_progress(arrival, exit) }

  closer = exits.filter(exit => course.is_progress(arrival, exit))
  choices = if closer.is_empty() { exits } else { closer[..] }
  choices.max_by(exit => appeal(arrival, exit)) else panic("there's always an exit")
}

pub spec fn are_apart(moves: [Move]) -> Bool {
  every i, a in moves {
    every j, b in moves { i == j or a.exit != b.exit }
  }
}

pub spec fn is_fair(course: Course, moves: [Move], turn: Int) -> Bool {
  require 0 <= turn < moves.size

  arrival = moves[turn].arrival
  course.is_progress(arrival, moves[turn].exit) or every exit: Exit {
    if course.allows(arrival, exit) and course.is_progress(arrival, exit) {
      any earlier in 0..turn { moves[earlier].exit == exit }
    }
  }
}
