import shading { vec2 }
import ./helpers/deeds { Deeds, perform }
import ./helpers/sessions { low_toolbar, mouse, sweep }

// ## For tests in other files, which can't reach inside a session

// In this window a track is 36 pixels long, and the middle of the field is at (474, 300). In one of
// 1280 by 760 it's 49.33 long.
pub fn empty_field(size: Vec2 = vec2(948, 600)) -> Session {
  var visit = Session { history: History(:empty) }
  visit.begin(size, low_toolbar)
  visit
}

// Unlike a link, this rounds no place and leaves the view alone.
pub fn put_on_field(edit visit: Session, ground: Plan) { visit.build(ground) }

// Zooms about the middle of the window.
pub fn zoom_by(edit visit: Session, scale: F64) {
  middle = visit.outlook.size / 2
  visit.outlook.follow(gestures.Motion { x: F64(middle.x), y: F64(middle.y), scale })
}

// ## Who's in the picture

test "erasing every track leaves no rider in the picture, even before the next beat" {
  var visit = empty_field()
  visit.open(:carousels)
  for y in 100..500 by 20 {
    sweep(edit visit, :erase, mouse(0, F64(y)), mouse(948, F64(y)))
  }

  expect visit.playing.fair.traffic.riders.is_empty()
  expect visit.playing.legs.size == 0 and visit.playing.tails.size == 0
  expect visit.playing.eldest() is none
}

test "in any visit, those who are drawn riding are just those who are riding" (deeds: Deeds) {
  set_time_limit(4m)
  var visit = empty_field()
  visit.open(:bridges)
  for deed in deeds {
    perform(edit visit, deed)
    (spots, riders) = (visit.playing.fair.plan.spots, visit.playing.fair.traffic.riders)
    drawn = visit.playing.legs.filter(leg => leg.outcome != :won).map(leg => (leg.at, leg.to))
    expect drawn.size == riders.size
    for lane, _ in riders { expect drawn.has((spots[lane.from], spots[lane.to])) }
  }
}
