// The analyst's work, and what follows from it.
import storage
import extra/undo { History }
import ./chart/frame
import ./chart/gesture { Gesture, Spot }
import ./chart/handles { Handle }
import ./rules/drawing { Drawing }
import ./rules/recipes { Recipe }
import ./rules/trial { Row, Trial }
import ./rules/work { Work }

live saved = storage.slot("work", work.first(), on.outside_change: follow_other_tab())
live settled = @saved.value

var history = History<Work>.new(max_steps: 200)
pub live can_undo = @history.can_undo()
pub live can_redo = @history.can_redo()

// A drag has a drawing of its own until it's let go, so one that's interrupted leaves no trace.
pub var drag: Gesture? = none
pub var selected: Handle? = none

// A press doesn't count until it moves. The corner that it makes would renumber the others while a
// field still has an entry for one of them.
pub live current = if @drag is some(drag) and drag.has_moved {
  Work { ..@settled, drawn: drag.drawn }
} else {
  @settled
}

live solution = @current.solved()
pub live fitted = @solution.fitted
pub live constructions = @solution.ways
pub live cheapest = recipes.cheapest(@constructions)

live in_use = recipes.in_use(@constructions, @current.picked)
pub live recipe = @in_use?.recipe

// Every row, ticked or not. There's none if the line needs an option that isn't listed.
pub live whole_trade = @in_use?.ticket()

// The ticks are no part of the work, so they're neither saved nor undone. A drag that has changed
// the line only hides them, in case it's abandoned.
var settled_ticks = Trial()
pub live ticks = if @current.drawn == @settled.drawn { @settled_ticks } else { Trial() }

// The ticked rows and the cash, which the figures, the risks and the charts come from.
pub live remains = @whole_trade.map(whole => @ticks.remains_of(whole))
pub live rows_left_out = @whole_trade.map(whole => @ticks.count_left_out(whole)) else 0

pub live shown = @drag?.frame() else frame.for_payoff(@current, @remains)

pub fn tick(row: Row, is_ticked: Bool) {
  cancel_drag()
  @settled_ticks = @settled_ticks.with_tick(row, is_ticked)
}

pub fn tick_all() { @settled_ticks = Trial() }

// Makes a change that's saved and can be undone, and ends any drag. It's for a button, a key or the
// end of a drag. A field calls `set_typed_work`.
pub fn set_work(next: Work) {
  cancel_drag()
  if next.drawn.corners.size != @settled.drawn.corners.size { @selected = none }
  if next == @settled { return }
  tick_all()
  @history.record(@settled)
  @saved.set(next)
}

pub fn set_line(drawn: Drawing) { set_work(Work { ..@settled, drawn }) }

// Keeps what was typed in a field. A press on the chart only ends the entry after it has begun, so
// it goes on from the new line.
pub fn set_typed_work(next: Work) {
  press = if @drag is some(drag) and not drag.has_moved { @drag.take() } else { none }
  set_work(next)
  if press is some(begun) { @drag = begun.resumed_on(@settled) }
}

pub fn set_typed_line(drawn: Drawing) { set_typed_work(Work { ..@settled, drawn }) }

pub fn step_back() {
  var earlier = copy @settled
  if @history.undo(edit earlier) { restore(earlier) }
}

pub fn step_forward() {
  var later = copy @settled
  if @history.redo(edit later) { restore(later) }
}

fn restore(version: Work) {
  drop_unsaved()
  @saved.set(version)
}

// Undo would erase the other tab's work, so the history goes.
fn follow_other_tab() {
  drop_unsaved()
  @history.clear()
}

// The drag, the selection and the ticks belong to the work that's being replaced.
fn drop_unsaved() {
  (@drag, @selected) = (none, none)
  tick_all()
}

// Picking the cheapest goes back to following whichever that is.
pub fn pick(choice: Recipe) {
  set_work(Work { ..@settled, picked: if choice == @cheapest?.recipe { none } else { choice } })
}

pub fn select(handle: Handle?) { @selected = handle }

live with_new_corner = handles.with_roomiest_corner(@settled.drawn, @shown)
pub live can_add_corner = @with_new_corner is not none

pub fn add_corner() {
  (drawn, at) = @with_new_corner else return
  set_line(drawn)
  @selected = :corner(at)
}

pub fn remove_corner(at: Size) { set_line(@current.drawn.without_corner(at)) }

// The selection waits for a move or the release. To change it now would take away a field whose
// entry hasn't been kept yet.
pub fn begin_drag(spot: Spot) { @drag = gesture.begin(spot, @settled, @shown) }

pub fn drag_to(spot: Spot) {
  var moving = @drag else return
  moving.move_to(spot, @settled)
  @selected = moving.handle
  @drag = moving
}

pub fn end_drag() {
  finished = @drag.take() else return
  if not finished.is_kept(@settled) { return select(none) }
  set_line(finished.drawn)
  @selected = finished.handle
}

pub fn cancel_drag() {
  if @drag.take() is not none { @selected = none }
}
