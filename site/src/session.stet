// One visit: the show that's playing, the view of it, and what the visitor's hand is doing.
import shading { Vec2, vec2 }
import extra/gestures
import extra/undo
import ./fair/box_office { Bustle }
import ./fair/layouts { Layout }
import ./fair/plan { Plan }
import ./fair/tools { Stroke, Tool }
import ./scene/show { Show }
import ./viewport { Viewport }

// `hand` is where the pointer is on the field.
pub type Session {
  pub readonly playing: Show = Show(Plan()),
  pub readonly outlook: Viewport = Viewport(vec2(0, 0), Plan()),
  pub readonly layout: Layout = :carousels,
  pub readonly history: undo.History<Plan> = undo.History<Plan>.new(max_steps: 50),
  hand: Vec2? = none,
  pointers: gestures.Pointers = gestures.Pointers.new(),
  work: Work? = none,
}

// A use of a tool. `untouched` is the show as it would be without that, which plays on unseen.
data Work { tool: Tool, stroke: Stroke, untouched: Show }

pub fn Session.new() -> Session { Session {} }

pub fn Session.open(edit self, choice: Layout) {
  var plan = choice.plan()
  if @outlook.size.y > @outlook.size.x { plan.turn() }
  (@layout, @outlook, @work) = (choice, Viewport(@outlook.size, plan), none)
  @playing = Show(plan)
  @history.clear()
}

// The first fair opens here, since its layout depends on the window's shape.
pub fn Session.fit_to(edit self, size: Vec2) {
  if size == @outlook.size { return }
  is_first = @outlook.size.x == 0
  @outlook = Viewport(size, @playing.fair.plan)
  if is_first { @open(@layout) }
}

pub fn Session.advance(edit self, beats: F32, bustle: Bustle) {
  @call_swarm()
  @playing.advance(beats, bustle)
  if edit @work is some(begun) { begun.untouched.advance(beats, bustle) }
}

pub fn Session.take_back(edit self) {
  var plan = copy @playing.fair.plan
  if @work is none and @history.undo(edit plan) { @playing.fair.rebuild(plan) }
}

// ## The pointer

// The main button, or one finger, uses the tool. Any other press moves the view.
pub fn Session.press(edit self, event: PointerEvent, tool: Tool) {
  @pointers.press(event)
  @abandon_work()
  if event.button != 0 or @pointers.count() > 1 { return }
  at = @outlook.place_under(event.x, event.y)
  var plan = copy @playing.fair.plan
  @work = Work { tool, untouched: @playing, stroke: Stroke.begin(tool, at, edit plan) }
  @hand = at
  @build(plan)
  if @work?.stroke is some(:carrying(ring)) { @playing.fair.office.start_craze(ring) }
  @call_swarm()
}

pub fn Session.move(edit self, event: PointerEvent) {
  if @pointers.move(event) is some(motion) and @work is none { @outlook.follow(motion) }
  at = @outlook.place_under(event.x, event.y)
  from = @hand else at
  @hand = at
  if @work is none { return }
  var plan = copy @playing.fair.plan
  if edit @work is some(begun) { begun.stroke.drag(from, at, edit plan) }
  @build(plan)
}

pub fn Session.lift(edit self, event: PointerEvent) {
  @pointers.lift(event)
  if @work.take() is some(done) and done.untouched.fair.plan != @playing.fair.plan {
    @history.record(done.untouched.fair.plan)
  }
}

pub fn Session.cancel(edit self, event: PointerEvent) {
  @pointers.cancel(event)
  @abandon_work()
}

pub fn Session.leave(edit self) { @hand = none }

pub fn Session.zoom(edit self, event: PointerEvent) {
  @outlook.follow(gestures.wheel(event, always_zooms: true))
}

// The first finger of a pinch wasn't meant to do anything. Putting back just the plan wouldn't
// restore the riders that it erased, or call off its swarm or its craze.
fn Session.abandon_work(edit self) {
  if @work.take() is some(begun) { @playing = begun.untouched }
}

fn Session.build(edit self, plan: Plan) {
  if plan != @playing.fair.plan { @playing.fair.rebuild(plan) }
}

fn Session.call_swarm(edit self) {
  is_calling = @work?.tool == :swarm and @work?.stroke == :idle
  if is_calling and @hand is some(at) { @playing.fair.call_swarm(at) }
}
