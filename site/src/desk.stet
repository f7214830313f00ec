// The analyst's work, and what follows from it.
import ./chart/frame
import ./chart/gesture { Gesture, Spot }
import ./chart/handles { Handle }
import ./rules/drawing { Drawing }
import ./rules/fit
import ./rules/recipes { Recipe }
import ./rules/work { Work }

var settled = work.first()

// A drag has a drawing of its own until it's let go, so one that's interrupted leaves no trace.
pub var drag: Gesture? = none
pub var selected: Handle? = none

pub live current = if @drag is some(drag) {
  Work { ..@settled, drawn: drag.drawn }
} else {
  @settled
}

pub live fitted = fit.of(@current.drawn, @current.chain, @current.lot_size, @current.method)
pub live constructions = Recipe.all.map(it => recipes.construct(it, @fitted, @current.chain))
pub live cheapest = recipes.cheapest(@constructions)

// The positions that every figure and line on the page comes from. There are none if the line
// needs an option that isn't listed.
pub live built = @constructions.first_where(it => it.recipe == @cheapest)?.ticket()

pub live shown = @drag?.frame() else frame.for_payoff(@current, @built)

pub fn change(next: Work) {
  cancel_drag()
  if next.drawn.corners.size != @settled.drawn.corners.size { @selected = none }
  @settled = next
}

pub fn redraw(drawn: Drawing) { change(Work { ..@settled, drawn }) }

pub fn select(handle: Handle?) { @selected = handle }

pub fn add_corner() {
  (drawn, at) =
    @settled.drawn.with_corner_added(handles.roomiest_price(@settled.drawn, @shown)) else return
  redraw(drawn)
  @selected = :corner(at)
}

pub fn remove_corner(at: Size) { redraw(@current.drawn.without_corner(at)) }

// The selection waits for a move or the release. To change it now would take away a field whose
// entry hasn't been kept yet.
pub fn begin_drag(spot: Spot) { @drag = gesture.begin(spot, @settled, @shown) }

pub fn drag_to(spot: Spot) {
  if edit @drag is some(drag) {
    drag.move_to(spot, @settled)
    @selected = drag.handle
  }
}

pub fn end_drag() {
  finished = @drag.take() else return
  redraw(finished.drawn)
  @selected = finished.handle
}

pub fn cancel_drag() {
  if @drag.take() is not none { @selected = none }
}
