// One visit: the show that's playing, the view of it, its history, and what the visitor's hand is
// doing.
import shading { Vec2 }
import extra/gestures
import ./fair/box_office { Bustle }
import ./fair/drawing { Drawing }
import ./fair/layouts { Layout }
import ./fair/plan { Plan }
import ./fair/tools { Stroke, Tool }
import ./keeping/code
import ./scene/show { Show }
import ./undo { History, Origin }
import ./viewport { ToolbarHeight, Viewport }

// A press is no drag while it stays within this many pixels of where it began.
const most_slip = 8.0

// `toolbar` is none until the first frame has measured it.
pub type Session {
  pub readonly playing: Show = Show(Plan()),
  pub readonly outlook: Viewport = Viewport.blank(),
  pub readonly history: History = History(:carousels),
  toolbar: ToolbarHeight? = none,
  pointers: gestures.Pointers = gestures.Pointers.new(),
  work: Work? = none,
}

// A use of a tool by one pointer. The tool is at `hand` on the field, and stays there until the
// press `is_drag`, so `ahead` is the pointer's path since. `untouched` is the show as it would be
// without that, which plays on unseen. `far_view` is the view that it had to zoom in from.
data Work {
  tool: Tool,
  press: PointerEvent,
  hand: Vec2,
  is_drag: Bool = false,
  ahead: List<Vec2> = [],
  stroke: Stroke,
  untouched: Show,
  far_view: Viewport?,
}

pub fn Session.new() -> Session { Session {} }

pub fn Session.has_begun(self) -> Bool { @toolbar is not none }

// ## The window and the clock

// The first frame. A ready-made fairground has been waiting for this, to learn the window's shape.
pub fn Session.begin(edit self, size: Vec2, toolbar: ToolbarHeight) {
  @fit_to(size, toolbar)
  :ready_made(layout) = @history.origin else return
  @start_show(@lay_out(layout))
  @history.note_layout(@playing.fair.plan)
}

// The toolbar's height changes with the tool's hint, so that alone doesn't move the view.
pub fn Session.fit_to(edit self, size: Vec2, toolbar: ToolbarHeight) {
  @toolbar = toolbar
  if size == @outlook.size { return }

  // Fitting the view afresh would slide the field under the tool.
  if @work is not none { return @outlook.resize(size) }
  @outlook = Viewport(size, toolbar, @playing.fair.plan)
}

pub fn Session.advance(edit self, beats: F32, bustle: Bustle) {
  @call_swarm()
  @playing.advance(beats, bustle)
  if edit @work is some(begun) { begun.untouched.advance(beats, bustle) }
}

// ## Opening and Undo

pub fn Session.open(edit self, choice: Layout) {
  plan = @lay_out(choice)
  @replace(:ready_made(choice), plan, code.write(Drawing.of(plan)))
}

fn Session.lay_out(self, choice: Layout) -> Plan {
  var plan = choice.plan()
  if @outlook.size.y > @outlook.size.x { plan.turn() }
  plan
}

// Changes nothing if the code is refused.
pub fn Session.open_code(edit self, origin: Origin, drawing: Str, most_junctions: Int) {
  @replace(origin, code.read(drawing, most_junctions).plan(), drawing)
}

fn Session.replace(edit self, origin: Origin, plan: Plan, drawing: Str) {
  @finish_work()
  @history.note_opening(origin, drawing, replaced: @playing.fair.plan)
  @start_show(plan)
}

fn Session.start_show(edit self, plan: Plan) {
  if @toolbar is some(measured) { @outlook = Viewport(@outlook.size, measured, plan) }
  @playing = Show(plan)
}

pub fn Session.hear_of_last(edit self, last: Text?) { @history.hear_of_last(last) }

// This and `lift` may overwrite the device's last drawing, so they have to be told what that is
// now.
pub fn Session.take_back(edit self, last: Text?) {
  @hear_of_last(last)
  if @work is not none { return }
  comeback = @history.undo() else return
  match comeback {
    :same_fair(plan) => @build(plan)
    :another_fair(plan) => @start_show(plan)
  }
}

// ## The pointer

// The main button, or one finger, uses the tool. Any other press moves the view.
pub fn Session.press(edit self, event: PointerEvent, tool: Tool) {
  @pointers.press(event)
  @abandon_work()
  if event.button != 0 or @pointers.count() > 1 or not @has_begun() { return }
  at = @outlook.place_under(event.x, event.y)
  var plan = copy @playing.fair.plan
  stroke = Stroke.begin(tool, at, edit plan)
  far_view = if @outlook.is_too_far_to_build() { some(@outlook) } else { none }
  @work = Work { tool, press: event, hand: at, stroke, untouched: @playing, far_view }
  @outlook.close_in(event.x, event.y)
  @build(plan)
  if stroke is :carrying(ring) { @playing.start_craze(ring) }
  if tool == :pass { @playing.toggle_pass_near(at) }
  @call_swarm()
}

pub fn Session.move(edit self, event: PointerEvent) {
  if @pointers.move(event) is some(motion) and @work is none { @outlook.follow(motion) }
  if not @holds_tool(event) { return }
  @extend_path(event)
  @drag_tool(event)
}

fn Session.extend_path(edit self, event: PointerEvent) {
  at = @outlook.place_under(event.x, event.y)
  if edit @work is some(begun) { begun.ahead.push(at) }
}

// Once the pointer has gone too far for a slip, the tool follows all of its path.
fn Session.drag_tool(edit self, event: PointerEvent) {
  edit begun = @work else return
  (dx, dy) = (event.x - begun.press.x, event.y - begun.press.y)
  if dx * dx + dy * dy > most_slip * most_slip { begun.is_drag = true }
  if not begun.is_drag { return }
  var plan = copy @playing.fair.plan
  for at in begun.ahead {
    begun.stroke.drag(begun.hand, at, edit plan)
    begun.hand = at
  }

  begun.ahead.clear()
  @build(plan)
}

pub fn Session.lift(edit self, event: PointerEvent, last: Text?) {
  @hear_of_last(last)
  @pointers.lift(event)
  if not @holds_tool(event) { return }

  // A flick may be lifted beyond its last move, and on a track that it's meant to join.
  if @work?.stroke is some(:poised(_) | :laying(_)) { @extend_path(event) }
  @drag_tool(event)
  @finish_work()
}

pub fn Session.cancel(edit self, event: PointerEvent) {
  @pointers.cancel(event)
  if @holds_tool(event) { @abandon_work() }
}

pub fn Session.zoom(edit self, event: PointerEvent) {
  @outlook.follow(gestures.wheel(event, always_zooms: true))
  if @work is not none { @outlook.close_in(event.x, event.y) }
}

// A mouse or a pen may hover over the field while a finger is at work.
fn Session.holds_tool(self, event: PointerEvent) -> Bool { @work?.press.id == event.id }

fn Session.finish_work(edit self) {
  done = @work.take() else return
  if done.is_drag {
    var plan = copy @playing.fair.plan
    done.stroke.finish(done.hand, edit plan)
    @build(plan)
  }

  (before, after) = (done.untouched.fair.plan, @playing.fair.plan)
  if not before.looks_like(after) { @history.note_stroke(before, after) }
}

// The first finger of a pinch wasn't meant to do anything. Putting back just the plan wouldn't
// restore the riders that it erased, call off its swarm or its craze, or return the pass.
fn Session.abandon_work(edit self) {
  begun = @work.take() else return
  if begun.far_view is some(earlier) { @outlook = earlier }
  @playing = begun.untouched
}

fn Session.build(edit self, plan: Plan) {
  if plan != @playing.fair.plan { @playing.rebuild(plan) }
}

fn Session.call_swarm(edit self) {
  if @work is some(begun) and begun.tool == :swarm and begun.stroke == :idle {
    @playing.call_swarm(begun.hand)
  }
}
