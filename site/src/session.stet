// One visit: the show that's playing, the view of it, and what the visitor's hand is doing.
import shading { Vec2 }
import extra/gestures
import extra/undo
import ./fair/box_office { Bustle }
import ./fair/drawing { Drawing }
import ./fair/layouts { Layout }
import ./fair/plan { Plan }
import ./fair/tools { Stroke, Tool }
import ./keeping/code
import ./scene/show { Show }
import ./viewport { ToolbarHeight, Viewport }

// A press is no drag while it stays within this many pixels of where it began.
const most_slip = 8.0

// Where the drawing on the field came from.
pub type Origin = ready_made(Layout) | last | named(Text) | link

// `drawing` is the code of what's on the field, without any stroke that's under way. `is_edited`
// says that it has changed since it opened, and `is_own_work` that it has been the last drawing.
//
// A link or a fairground `is_standing_in` for the last drawing from when it opens until a stroke or
// an Undo. If the history doesn't lead straight back to the last drawing, that's `displaced`. It's
// kept apart until it's needed, since another tab may change it again.
pub type Session {
  pub readonly playing: Show = Show(Plan()),
  pub readonly outlook: Viewport = Viewport.blank(),
  pub readonly origin: Origin = :ready_made(:carousels),
  pub readonly drawing: Text? = none,
  pub readonly last_change: Change? = none,
  pub readonly history: undo.History<Version> = undo.History<Version>.new(max_steps: 50),
  pub readonly is_own_work: Bool = false,
  is_edited: Bool = false,
  is_standing_in: Bool = false,
  displaced: Version? = none,
  toolbar: ToolbarHeight? = none,
  pointers: gestures.Pointers = gestures.Pointers.new(),
  work: Work? = none,
}

// What a stroke or an Undo left on the field. `number` tells apart two that left the same drawing.
pub data Change { number: Int, drawing: Text }

// What Undo can go back to.
pub type Version { origin: Origin, plan: Plan, drawing: Text?, is_edited: Bool }

// A use of a tool by one pointer. The tool is at `hand` on the field, and stays there until the
// press `is_drag`, so `ahead` is the pointer's path since. `untouched` is the show as it would be
// without that, which plays on unseen. `far_view` is the view that it had to zoom in from.
data Work {
  tool: Tool,
  press: PointerEvent,
  hand: Vec2,
  is_drag: Bool = false,
  ahead: List<Vec2> = [],
  stroke: Stroke,
  untouched: Show,
  far_view: Viewport?,
}

pub fn Session.new() -> Session { Session {} }

pub fn Session.open(edit self, choice: Layout) {
  plan = @lay_out(choice)
  @replace(:ready_made(choice), plan, code.write(Drawing.of(plan)))
}

fn Session.lay_out(self, choice: Layout) -> Plan {
  var plan = choice.plan()
  if @outlook.size.y > @outlook.size.x { plan.turn() }
  plan
}

// Changes nothing if the code is refused.
pub fn Session.open_code(edit self, origin: Origin, drawing: Str, most_junctions: Int) {
  @replace(origin, code.read(drawing, most_junctions).plan(), drawing)
}

// Only the visitor's own work is kept, so one Undo gets back to it from any later choice.
fn Session.replace(edit self, origin: Origin, plan: Plan, drawing: Str) {
  @finish_work()
  is_reopened = drawing == @drawing
  if @is_edited or (@is_own_work and not is_reopened and not @is_next_to_undo(copy @drawing)) {
    @history.record(@version_of(@playing))
  }

  @is_own_work = origin == :last or (@is_own_work and is_reopened)
  (@is_standing_in, @displaced) = (origin != :last, none)
  (@origin, @drawing, @is_edited) = (origin, drawing, false)
  @start_show(plan)
}

// Takes note of the device's last drawing, which any tab may have made. One that can't be opened is
// no step of Undo.
pub fn Session.hear_of_last(edit self, last: Text?, most_junctions: Int) {
  if not @is_standing_in or last == @displaced?.drawing { return }
  @displaced = none
  drawing = last else return
  if last == @drawing or @is_next_to_undo(last) { return }
  drawn = code.read(drawing, most_junctions) catch _ { return }
  @displaced = Version { origin: :last, plan: drawn.plan(), drawing, is_edited: false }
}

// Whatever changes the drawing calls this first, since the device is about to lose the last one.
fn Session.record_displaced(edit self) {
  if @displaced.take() is some(last) { @history.record(last) }
}

// Whether the history leads straight back to a drawing. It leaves the history as it was.
fn Session.is_next_to_undo(edit self, drawing: Text?) -> Bool {
  var earlier = @version_of(@playing)
  if not @history.undo(edit earlier) { return false }
  is_same = earlier.drawing == drawing
  @history.redo(edit earlier)
  is_same
}

fn Session.start_show(edit self, plan: Plan) {
  if @toolbar is some(measured) { @outlook = Viewport(@outlook.size, measured, plan) }
  @playing = Show(plan)
}

fn Session.version_of(self, show: Show) -> Version {
  Version { origin: @origin, plan: show.fair.plan, drawing: @drawing, is_edited: @is_edited }
}

fn Session.note_change(edit self) {
  drawing = code.write(Drawing.of(@playing.fair.plan))
  @last_change = Change { number: (@last_change?.number else 0) + 1, drawing }
  (@drawing, @is_own_work, @is_standing_in) = (drawing, true, false)
}

fn Session.has_opened(self) -> Bool { @outlook.size.x > 0 }

// A ready-made fair first opens here, since its layout depends on the window's shape. The toolbar's
// height changes with the tool's hint, so that alone doesn't move the view.
pub fn Session.fit_to(edit self, size: Vec2, toolbar: ToolbarHeight) {
  @toolbar = toolbar
  if size == @outlook.size { return }

  // Fitting the view afresh would slide the field under the tool.
  if @work is not none { return @outlook.resize(size) }
  is_first = not @has_opened()
  @outlook = Viewport(size, toolbar, @playing.fair.plan)
  if is_first and @origin is :ready_made(layout) {
    plan = @lay_out(layout)
    @drawing = code.write(Drawing.of(plan))
    @start_show(plan)
  }
}

pub fn Session.advance(edit self, beats: F32, bustle: Bustle) {
  @call_swarm()
  @playing.advance(beats, bustle)
  if edit @work is some(begun) { begun.untouched.advance(beats, bustle) }
}

pub fn Session.can_take_back(self) -> Bool { @displaced is not none or @history.can_undo() }

pub fn Session.take_back(edit self) {
  if @work is not none { return }
  @record_displaced()
  var earlier = @version_of(@playing)
  if not @history.undo(edit earlier) { return }

  // With no edit left to take back, this is another fairground, where the riders have no place.
  if @is_edited { @build(earlier.plan) } else { @start_show(earlier.plan) }
  (@origin, @is_edited) = (earlier.origin, earlier.is_edited)
  @note_change()
}

// ## The pointer

// The main button, or one finger, uses the tool. Any other press moves the view.
pub fn Session.press(edit self, event: PointerEvent, tool: Tool) {
  @pointers.press(event)
  @abandon_work()
  if event.button != 0 or @pointers.count() > 1 or not @has_opened() { return }
  at = @outlook.place_under(event.x, event.y)
  var plan = copy @playing.fair.plan
  stroke = Stroke.begin(tool, at, edit plan)
  far_view = if @outlook.is_too_far_to_build() { some(@outlook) } else { none }
  @work = Work { tool, press: event, hand: at, stroke, untouched: @playing, far_view }
  @outlook.close_in(event.x, event.y)
  @build(plan)
  if stroke is :carrying(ring) { @playing.start_craze(ring) }
  if tool == :pass { @playing.toggle_pass_near(at) }
  @call_swarm()
}

pub fn Session.move(edit self, event: PointerEvent) {
  if @pointers.move(event) is some(motion) and @work is none { @outlook.follow(motion) }
  if not @holds_tool(event) { return }
  @extend_path(event)
  @drag_tool(event)
}

fn Session.extend_path(edit self, event: PointerEvent) {
  at = @outlook.place_under(event.x, event.y)
  if edit @work is some(begun) { begun.ahead.push(at) }
}

// Once the pointer has gone too far for a slip, the tool follows all of its path.
fn Session.drag_tool(edit self, event: PointerEvent) {
  edit begun = @work else return
  (dx, dy) = (event.x - begun.press.x, event.y - begun.press.y)
  if dx * dx + dy * dy > most_slip * most_slip { begun.is_drag = true }
  if not begun.is_drag { return }
  var plan = copy @playing.fair.plan
  for at in begun.ahead {
    begun.stroke.drag(begun.hand, at, edit plan)
    begun.hand = at
  }

  begun.ahead.clear()
  @build(plan)
}

pub fn Session.lift(edit self, event: PointerEvent) {
  @pointers.lift(event)
  if not @holds_tool(event) { return }

  // A flick may be lifted beyond its last move, and on a track that it's meant to join.
  if @work?.stroke is some(:poised(_) | :laying(_)) { @extend_path(event) }
  @drag_tool(event)
  @finish_work()
}

pub fn Session.cancel(edit self, event: PointerEvent) {
  @pointers.cancel(event)
  if @holds_tool(event) { @abandon_work() }
}

pub fn Session.zoom(edit self, event: PointerEvent) {
  @outlook.follow(gestures.wheel(event, always_zooms: true))
  if @work is not none { @outlook.close_in(event.x, event.y) }
}

// A mouse or a pen may hover over the field while a finger is at work.
fn Session.holds_tool(self, event: PointerEvent) -> Bool { @work?.press.id == event.id }

fn Session.finish_work(edit self) {
  done = @work.take() else return
  if done.is_drag {
    var plan = copy @playing.fair.plan
    done.stroke.finish(done.hand, edit plan)
    @build(plan)
  }

  if done.untouched.fair.plan.looks_like(@playing.fair.plan) { return }
  @record_displaced()
  @history.record(@version_of(done.untouched))
  @is_edited = true
  @note_change()
}

// The first finger of a pinch wasn't meant to do anything. Putting back just the plan wouldn't
// restore the riders that it erased, call off its swarm or its craze, or return the pass.
fn Session.abandon_work(edit self) {
  begun = @work.take() else return
  if begun.far_view is some(earlier) { @outlook = earlier }
  @playing = begun.untouched
}

fn Session.build(edit self, plan: Plan) {
  if plan != @playing.fair.plan { @playing.rebuild(plan) }
}

fn Session.call_swarm(edit self) {
  if @work is some(begun) and begun.tool == :swarm and begun.stroke == :idle {
    @playing.call_swarm(begun.hand)
  }
}
