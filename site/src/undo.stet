// Which drawing is on the field, and what Undo goes back to. A step is made by a stroke, and by an
// opening that would otherwise lose the visitor's own work or the device's last drawing.
import ./fair/drawing { Drawing }
import ./fair/layouts { Layout }
import ./fair/plan { Plan }
import ./keeping/code
import ./keeping/shelf { most_junctions }

const most_steps = 50

// Where the drawing on the field came from.
pub type Origin = ready_made(Layout) | last | named(Text) | link

// What the drawing on the field is to the visitor.
type Standing =
  // The fairground that the page opened by itself, since there was no last drawing.
  | first
  // A link or a fairground that opened in place of the last drawing. It `is_own` if it's the very
  // work that it replaced. The last drawing is `displaced` if no step leads straight back to it.
  // That isn't made a step until it's needed, since another tab may change it again.
  | stand_in(is_own: Bool, displaced: Version?)
  // The visitor's own work, as it opened or as Undo brought it back, with no stroke to take back.
  | own
  // A stroke has changed it since it opened.
  | edited

// A drawing that was on the field. `is_edited` says whether that was its standing.
data Version { origin: Origin, plan: Plan, drawing: Text?, is_edited: Bool }

// What a stroke or an Undo left on the field. `number` tells apart two that left the same drawing.
pub data Change { number: Int, drawing: Text }

// Riders ride on when a stroke is taken back, but have no place in another fairground.
pub type Comeback = same_fair(Plan) | another_fair(Plan)

// `drawing` is the code of what's on the field, without any stroke that's under way. `last_change`
// is for the page to keep as the last drawing, and has no say in what Undo does.
pub type History {
  pub readonly origin: Origin,
  pub readonly drawing: Text? = none,
  pub readonly last_change: Change? = none,
  standing: Standing = :first,
  steps: List<Version> = [],
}

pub fn History.new(first: Layout) -> History { History { origin: :ready_made(first) } }

pub fn History.is_own_work(self) -> Bool { @standing is :own | :edited | :stand_in(true, _) }

// ## Opening

// A ready-made fairground has no drawing to go by until it's laid out for the window.
pub fn History.note_layout(edit self, plan: Plan) { @drawing = code.write(Drawing.of(plan)) }

pub fn History.note_opening(edit self, origin: Origin, drawing: Str, replaced: Plan) {
  if @is_step_to_open(drawing) { @record(@version(replaced)) }
  is_own = @is_own_work() and drawing == @drawing
  @standing = if origin == :last { :own } else { :stand_in(is_own, none) }
  (@origin, @drawing) = (origin, drawing)
}

// What was only looked at makes no step, so one Undo gets back to own work from any later choice.
fn History.is_step_to_open(self, drawing: Str) -> Bool {
  match @standing {
    :edited => true
    :own | :stand_in(true, _) => drawing != @drawing and not @leads_back_to(@drawing)
    :first | :stand_in(false, _) => false
  }
}

// Takes note of the device's last drawing, which any tab may have made. One that can't be opened is
// no step.
pub fn History.hear_of_last(edit self, last: Text?) {
  if @standing is :stand_in(is_own, displaced) and last != displaced?.drawing {
    @standing = :stand_in(is_own, @displaced_by_field(last))
  }
}

fn History.displaced_by_field(self, last: Text?) -> Version? {
  drawing = try last
  if last == @drawing or @leads_back_to(last) { return none }
  drawn = code.read(drawing, most_junctions) catch _ { return none }
  Version { origin: :last, plan: drawn.plan(), drawing, is_edited: false }
}

// ## Strokes and Undo

pub fn History.note_stroke(edit self, before: Plan, after: Plan) {
  @record_displaced()
  @record(@version(before))
  @note_change(after, :edited)
}

pub fn History.can_undo(self) -> Bool {
  @standing is :stand_in(_, some(_)) or not @steps.is_empty()
}

pub fn History.undo(edit self) -> Comeback? {
  @record_displaced()
  earlier = try @steps.pop()
  is_of_stroke = @standing is :edited
  @origin = earlier.origin
  @note_change(earlier.plan, if earlier.is_edited { :edited } else { :own })
  if is_of_stroke { :same_fair(earlier.plan) } else { :another_fair(earlier.plan) }
}

fn History.note_change(edit self, plan: Plan, take standing: Standing) {
  drawing = code.write(Drawing.of(plan))
  @last_change = Change { number: (@last_change?.number else 0) + 1, drawing }
  (@drawing, @standing) = (drawing, standing)
}

// ## The steps

fn History.version(self, plan: Plan) -> Version {
  Version { origin: @origin, plan, drawing: @drawing, is_edited: @standing is :edited }
}

fn History.record(edit self, take step: Version) {
  @steps.push(step)
  if @steps.size > most_steps { @steps.remove(0) }
}

// A change is about to overwrite the device's last drawing.
fn History.record_displaced(edit self) {
  if edit @standing is :stand_in(_, displaced) and displaced.take() is some(last) { @record(last) }
}

fn History.leads_back_to(self, drawing: Text?) -> Bool {
  @steps.last() is some(step) and step.drawing == drawing
}
