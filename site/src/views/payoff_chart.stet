// The line that's drawn, over the line that the positions build.
import ../chart/frame { Frame }
import ../chart/gesture { Spot }
import ../chart/handles { Handle }
import ../desk
import ./plot { Grid, Lines, PriceLabels }

pub view PayoffChart(shown: Frame) {
  <header class="chart-title">
    <h2>"Payoff at expiry"</h2>
    <span class="key drawn">"Your line"</span>
    <span class="key built">"Whole lots"</span>
  </header>
  <DragSurface>
    <Grid frame={shown} rows={8}/>
    <Lines label="Your line, and the payoff that whole lots achieve">
      if desk.built is some(built) {
        <polyline class="built" points={shown.path(frame.payoff_points(built, shown.prices))}/>
      }
      <polyline class="drawn" points={shown.path(frame.drawn_points(desk.current, shown.prices))}/>
    </Lines>
    for handle in handles.all(desk.current.drawn, shown) key handle.label() {
      <Grip handle={handle} point={handle.point(desk.current.drawn, shown)} shown={shown}/>
    }
  </DragSurface>
  <PriceLabels frame={shown}/>
}

view DragSurface(children: view()) {
  // Only the pointer that began a drag can move it or end it.
  var pointer = 0

  fn press(event: PointerEvent) {
    if event.button != 0 or (desk.drag is not none and event.id != @pointer) { return }
    @pointer = event.id
    desk.begin_drag(spot_of(event))
  }

  <div
    id="payoff"
    class="plot"
    class.dragging={desk.drag is not none}
    on.pointerdown={press(event)}
    on.pointermove={if event.id == @pointer { desk.drag_to(spot_of(event)) }}
    on.pointerup={if event.id == @pointer { desk.end_drag() }}
    on.pointercancel={if event.id == @pointer { desk.cancel_drag() }}
  >
    children()
  </div>
}

fn spot_of(event: PointerEvent) -> Spot {
  Spot { x: event.x, y: event.y, width: max(event.width, 1.0), height: max(event.height, 1.0) }
}

view Grip(handle: Handle, point: frame.Point, shown: Frame) {
  <button
    type="button"
    class="plain grip"
    class.tilts={handle is :end(_)}
    class.selected={desk.selected == handle}
    aria-label={handle.label()}
    style.left="{shown.x(point.price)}%"
    style.top="{shown.y(point.amount).clamp(0.0, 100.0)}%"
  ></button>
}
