// The line that's drawn, over the line that the positions build.
import ../chart/frame { Frame }
import ../chart/gesture { Spot }
import ../chart/handles { Handle }
import ../desk
import ../rules/fit { Method }
import ../rules/work { Work }
import ./inspector
import ./plot { Grid, Lines, PriceLabels }
import ./readout { Hairline, PriceSlider, Readout }

pub view PayoffChart(shown: Frame) {
  // A press on the line has a grip at once, though its corner isn't yet part of the work.
  live gripped = desk.drag?.drawn else desk.current.drawn

  <header class="chart-title">
    <h2>"Payoff at expiry"</h2>
    <span class="key drawn">"Your line"</span>
    <span class="key built">"Whole lots, traded at"</span>
    <div class="segmented" role="group" aria-label="Where to trade">
      <MethodButton method={:each_corner} label="Corners only"/>
      <MethodButton method={:every_strike} label="Any strike"/>
    </div>
  </header>
  <DragSurface>
    <Grid frame={shown} rows={8}/>
    <Lines label="Your line, and the payoff that whole lots achieve">
      if desk.remains is some(held) {
        <polyline class="built" points={shown.path(frame.payoff_points(held, shown.prices))}/>
      }
      <polyline class="drawn" points={shown.path(frame.drawn_points(desk.current, shown.prices))}/>
    </Lines>
    <Hairline shown={shown}/>
    <Readout shown={shown}/>
    for handle in handles.all(@gripped, shown) key handle.label() {
      <Grip handle={handle} point={handle.point(@gripped, shown)} shown={shown}/>
    }
    <PriceSlider prices={shown.prices}/>
  </DragSurface>
  <PriceLabels frame={shown}/>
}

view MethodButton(method: Method, label: Str) {
  <button
    class="small"
    aria-pressed={desk.current.method == method}
    on.click={desk.set_work(Work { ..desk.current, method })}
  >
    {label}
  </button>
}

view DragSurface(children: view()) {
  // Only the pointer that began a drag can move it or end it.
  var pointer = 0
  var hovered: Spot? = none

  fn press(event: PointerEvent) {
    if event.button != 0 or (desk.drag is not none and event.id != @pointer) { return }
    @pointer = event.id
    desk.begin_drag(spot_of(event))

    // A finger doesn't take the focus from a field, so its entry would otherwise be lost. To focus
    // the chart itself would scroll it from under the pointer.
    Window.focus("drag-focus")
  }

  fn move(event: PointerEvent) {
    @hovered = spot_of(event)
    readout.follow(event)
    if event.id == @pointer { desk.drag_to(spot_of(event)) }
  }

  fn leave() {
    @hovered = none
    readout.hide()
  }

  <div
    id="payoff"
    class="plot"
    tabindex="-1"
    class.dragging={desk.drag is not none}
    on.pointerdown={press(event)}
    on.pointermove={move(event)}
    on.pointerleave={leave()}
    on.pointerup={if event.id == @pointer { desk.end_drag() }}
    on.pointercancel={if event.id == @pointer { desk.cancel_drag() }}
  >
    <span id="drag-focus" tabindex="-1"></span>
    children()
    if desk.drag is none and @hovered is some(spot) { <NewCorner spot={spot} shown={desk.shown}/> }
  </div>
}

// Shows the corner that a press here would make, if it would make one.
view NewCorner(spot: Spot, shown: Frame) {
  if gesture.begin(spot, desk.current, shown) is some(press) and press.drawn != desk.current.drawn {
    point = press.handle.point(press.drawn, shown)
    <div
      class="new-corner"
      style.left="{shown.x(point.price)}%"
      style.top="{shown.y(point.amount)}%"
    ></div>
  }
}

fn spot_of(event: PointerEvent) -> Spot {
  Spot { x: event.x, y: event.y, width: max(event.width, 1.0), height: max(event.height, 1.0) }
}

view Grip(handle: Handle, point: frame.Point, shown: Frame) {
  <button
    type="button"
    class="plain grip"
    class.tilts={handle is :end(_)}
    class.selected={desk.drag.map(it => it.handle == handle) else (desk.selected == handle)}
    aria-label={handle.label()}
    style.left="{shown.x(point.price)}%"
    style.top="{shown.y(point.amount).clamp(0.0, 100.0)}%"
    autofocus={desk.selected == handle and desk.drag is none}
    on.focus={if desk.drag is none { desk.select(handle) }}
    on.keydown={press_key(handle, event)}
  ></button>
}

fn press_key(handle: Handle, event: KeyEvent) {
  if desk.drag is not none or event.alt or event.meta { return }
  stride = if event.shift { 5 } else { 1 }
  match event.key {
    "ArrowLeft" => nudge(handle, -stride, 0)
    "ArrowRight" => nudge(handle, stride, 0)
    "ArrowUp" => nudge(handle, 0, stride)
    "ArrowDown" => nudge(handle, 0, -stride)
    "Enter" | " " => inspector.open(handle)
    "Delete" | "Backspace" => if handle is :corner(at) { desk.remove_corner(at) }
    else => return
  }

  event.prevent_default()
}

fn nudge(handle: Handle, across: Int, up: Int) {
  desk.set_line(handle.nudged(across, up, desk.current, desk.shown))
}
