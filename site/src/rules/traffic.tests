import ./samples { lane, mesh_of, smuggle }

type Spot = Int where 0 <= it < 7

fn course_of(tracks: [(Int, Int)], rings: [(Ring, Int)]) -> Course {
  Course(mesh_of(tracks), Map.of(rings, pair => pair))
}

fn toward_higher_numbers(exit: Exit) -> Int {
  if exit is :track(out) { out.to } else { 0 }
}

test "the older of two riders gets the exit that both want" {
  var traffic = Traffic(course_of([(1, 0), (2, 0), (0, 3)], [(:mint, 3)]))
  _ = traffic.admit(lane(2, 0), :mint)
  _ = traffic.admit(lane(1, 0), :mint)
  _ = traffic.beat((_, _, exit) => toward_higher_numbers(exit))
  expect traffic.riders.get(lane(0, 3))?.ticket == 0
  expect traffic.riders.get(lane(0, 2))?.ticket == 1
}

test "an older rider who's gray doesn't take the exit that a younger one needs" {
  var traffic = Traffic(course_of([(1, 0), (2, 0), (0, 3)], [(:mint, 3), (:lemon, 9)]))
  smuggle(edit traffic, lane(1, 0), :lemon)
  _ = traffic.admit(lane(2, 0), :mint)
  _ = traffic.beat((_, _, exit) => toward_higher_numbers(exit))
  expect traffic.riders.get(lane(0, 3)) == Rider { ticket: 1, ring: :mint }
}

test "a newcomer needs a lane that's there and spare, and a ring that can be reached" {
  var traffic = Traffic(course_of([(0, 1)], [(:mint, 1), (:lemon, 9)]))
  expect traffic.admit(lane(0, 1), :lemon) is none
  expect traffic.admit(lane(0, 1), :violet) is none
  expect traffic.admit(lane(0, 1), :mint) == Rider { ticket: 0, ring: :mint }
  expect traffic.admit(lane(0, 1), :mint) is none
  expect traffic.admit(lane(0, 2), :mint) is none
  expect traffic.admit(lane(1, 0), :mint) == Rider { ticket: 1, ring: :mint }
}

test "cutting a track lifts off only those who are on it" {
  var traffic = Traffic(course_of([(0, 1), (1, 2)], [(:mint, 0)]))
  _ = traffic.admit(lane(0, 1), :mint)
  _ = traffic.admit(lane(2, 1), :mint)
  traffic.change_course(course_of([(0, 1)], []))
  expect traffic.riders.keys() == [lane(0, 1)] and traffic.lifted_off == 1
}

// ## The pass

// The eldest is far from the hub, which two others are entering: ticket 1 from 1, and 2 from 2.
fn two_at_the_hub(ring_at: Int) -> Traffic {
  var traffic = Traffic(course_of([(1, 0), (2, 0), (0, 3), (3, 4), (4, 5)], [(:mint, ring_at)]))
  for onto in [lane(5, 4), lane(1, 0), lane(2, 0)] { _ = traffic.admit(onto, :mint) }
  traffic
}

// The exit that each rider takes on the next beat, in order of age.
fn exits_taken(take traffic: Traffic) -> List<Exit> {
  moves = traffic.beat((_, _, exit) => toward_higher_numbers(exit))
  moves.sorted_by(move => move.arrival.rider.ticket).map(move => move.exit)
}

test "the holder goes ahead of an older rider, at a junction and at its ring" {
  (ring_at, wanted) = each((3, Exit.track(lane(0, 3))), (0, Exit.ring(:mint)))
  var traffic = two_at_the_hub(ring_at)
  expect exits_taken(traffic).find(wanted) == 1
  traffic.toggle_pass(2)
  expect exits_taken(traffic).find(wanted) == 2
}

test "the pass moves to another rider, and is taken from one who has it" {
  var traffic = two_at_the_hub(3)
  for ticket in [1, 2] { traffic.toggle_pass(ticket) }
  expect traffic.pass == 2
  traffic.toggle_pass(2)
  expect traffic == two_at_the_hub(3)
}

test "the eldest keeps its only way closer from the holder, at a junction and at its ring" {
  (ring_at, wanted) = each((3, Exit.track(lane(0, 3))), (0, Exit.ring(:mint)))
  var traffic = Traffic(course_of([(1, 0), (2, 0), (0, 3)], [(:mint, ring_at)]))
  for from in [1, 2] { _ = traffic.admit(lane(from, 0), :mint) }
  traffic.toggle_pass(1)
  expect exits_taken(traffic).find(wanted) == 0
}

test "an eldest who has another way closer leaves the holder the one that it needs" {
  tracks = [(1, 0), (2, 0), (0, 3), (0, 4), (3, 5), (4, 5)]
  var traffic = Traffic(course_of(tracks, [(:mint, 5), (:lemon, 4)]))
  _ = traffic.admit(lane(1, 0), :mint)
  _ = traffic.admit(lane(2, 0), :lemon)
  expect exits_taken(traffic) == [:track(lane(0, 4)), :track(lane(0, 3))]
  traffic.toggle_pass(1)
  expect exits_taken(traffic) == [:track(lane(0, 3)), :track(lane(0, 4))]
}

test "a gray holder goes ahead of other gray riders, and of nobody else" {
  var traffic = Traffic(course_of([(1, 0), (2, 0), (0, 3), (3, 4)], [(:mint, 3), (:lemon, 9)]))
  _ = traffic.admit(lane(4, 3), :mint)
  for from in [1, 2] { smuggle(edit traffic, lane(from, 0), :lemon) }
  _ = traffic.admit(lane(3, 0), :mint)
  traffic.toggle_pass(2)
  expect traffic.queue().map(it => it.rider.ticket) == [0, 3, 2, 1]
}

// ## Any mesh

// A slow count of the tracks between two junctions, which shares nothing with route.stet.
fn tracks_between(tracks: [(Int, Int)], start: Int, goal: Int) -> Int? {
  var reached: List<Int> = [start]
  for count in 0..7 {
    if reached.has(goal) { return count }
    reached =
      tracks.filter(((a, b)) => reached.has(a) or reached.has(b)).flat_map(((a, b)) => [a, b])
  }

  none
}

test "on any mesh, the first rider who can reach its ring goes straight there through a full crowd" (
  pairs: List<(Spot, Spot)>,
  mint: Spot,
  lemon: Spot,
) {
  tracks = pairs.map(((a, b)) => (Int(a), Int(b))).filter(((a, b)) => a != b)
  (from, to) = tracks.first() else return
  distance = tracks_between(tracks, to, mint) else return
  var traffic = Traffic(course_of(tracks, [(:mint, mint), (:lemon, lemon)]))
  _ = traffic.admit(lane(from, to), :mint)
  for _ in 0..=distance {
    expect traffic.riders.any((_, rider) => rider.ticket == 0)
    for (a, b) in tracks {
      smuggle(edit traffic, lane(a, b), :lemon)
      smuggle(edit traffic, lane(b, a), :mint)
    }

    _ = traffic.beat((_, _, exit) => toward_higher_numbers(exit))
  }

  expect traffic.riders.all((_, rider) => rider.ticket != 0)
}
