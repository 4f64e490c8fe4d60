// Whole visits for tests to generate.
import ../fair/box_office { usual_bustle }
import ../fair/layouts { Layout }
import ../fair/tools { Tool }
import ./sessions { mouse, nothing_kept, reopen, sweep }
import ../keeping/samples { code_of, crossroads }
import ../session { Session }

// One of a grid of points, 20 pixels apart, around the middle of the window.
pub type GridLine = Int where 0 <= it < 12
pub data GridPoint { column: GridLine, row: GridLine }

pub fn GridPoint.mouse(self) -> PointerEvent {
  mouse(364 + F64(@column) * 20, 190 + F64(@row) * 20)
}

pub fn GridPoint.finger(self) -> PointerEvent { PointerEvent { ..@mouse(), id: 2, touch: true } }

pub type Deed =
  | click(Tool, GridPoint)
  | drag(Tool, GridPoint, GridPoint)
  | choose(Layout)
  | open_last
  | follow_link
  | undo
  | watch

pub type Deeds = List<Deed> where it.size <= 16

pub fn perform(edit visit: Session, deed: Deed) {
  match deed {
    :click(tool, at) => sweep(edit visit, tool, at.mouse(), at.mouse())
    :drag(tool, from, to) => sweep(edit visit, tool, from.mouse(), to.mouse())
    :choose(layout) => visit.open(layout)
    :open_last =>
      reopen(edit visit, :last, visit.history.last_change?.drawing else code_of(crossroads()))
    :follow_link => reopen(edit visit, :link, code_of(crossroads()))
    :undo => visit.take_back(nothing_kept)
    :watch => visit.advance(1, usual_bustle)
  }
}
