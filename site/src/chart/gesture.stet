// A drag on the payoff chart, from the press to the release.
import ../rules/drawing { Drawing }
import ../rules/work { Work }
import ./frame { Frame, Point }
import ./handles { Handle, Pull }

// These are in pixels.
const handle_reach = 22.0
const line_reach = 12.0
const pull_reach = 9.0
const slack = 3.0

// The pointer's place in a chart, and the chart's size, in pixels.
pub data Spot { x: F64, y: F64, width: F64, height: F64 }

// `start` is the frame at the press. The pointer is read against that throughout, so the chart can
// grow without moving what's being dragged.
pub data Gesture {
  handle: Handle,
  drawn: Drawing,
  start: Frame,
  pressed: Spot,
  has_moved: Bool = false,
}

// A press takes the nearest handle, or else makes a corner on the line.
pub fn begin(spot: Spot, work: Work, shown: Frame) -> Gesture? {
  if handle_near(spot, work.drawn, shown) is some(handle) {
    return Gesture { handle, drawn: work.drawn, start: shown, pressed: spot }
  }

  (drawn, at) = try work.drawn.with_corner_near(try price_on_line(spot, work, shown))
  Gesture { handle: :corner(at), drawn, start: shown, pressed: spot }
}

// Returns the same press on a line whose numbers have changed. It keeps the handle that it took,
// but only makes a corner if the line is still under it.
pub fn Gesture.resumed_on(self, work: Work) -> Gesture? {
  if @drawn.corners.size != work.drawn.corners.size { return begin(@pressed, work, @start) }
  if not handles.all(work.drawn, @start).has(@handle) { return none }
  Gesture { ..self, drawn: work.drawn }
}

fn handle_near(spot: Spot, drawn: Drawing, shown: Frame) -> Handle? {
  nearest = try handles.all(drawn, shown)
    .min_by(it => spot.distance(it.point(drawn, shown), shown).to_int() else 0)
  if spot.distance(nearest.point(drawn, shown), shown) <= handle_reach { nearest } else { none }
}

// Returns the price at which a press would make a corner, if it's close enough to the line.
fn price_on_line(spot: Spot, work: Work, shown: Frame) -> Int? {
  // Looking to each side catches a steep line, which is far above or below a pointer beside it.
  heights = [-line_reach, 0.0, line_reach].map(aside => {
    price = shown.prices.value_at((spot.x + aside / 2.0) / spot.width)
    shown.y(work.drawn.payoff_at(price)) * spot.height / 100.0
  })

  if heights.all(y => y < spot.y - line_reach) or heights.all(y => y > spot.y + line_reach) {
    return none
  }

  handles.snapped_price(spot.point(shown).price, work, shown, spot.pull(shown))
}

// A press that barely moves is a click, which shouldn't snap a corner away from where it was typed.
pub fn Gesture.move_to(edit self, spot: Spot, work: Work) {
  if not @has_moved and (spot.x - @pressed.x).hypot(spot.y - @pressed.y) < slack { return }
  @has_moved = true
  so_far = Work { ..work, drawn: @drawn }
  @drawn = @handle.dragged(spot.point(@start), so_far, @start, spot.pull(@start))
}

// A click mustn't bend the line, so it only leaves a corner that's exactly on it.
pub fn Gesture.is_kept(self, work: Work) -> Bool {
  :corner(at) = @handle else return true
  @has_moved or work.drawn.runs_through(@drawn.corners[at])
}

pub fn Gesture.frame(self) -> Frame {
  Frame { ..@start, amounts: @start.amounts.including(@handle.point(@drawn, @start).amount) }
}

pub fn Spot.point(self, shown: Frame) -> Point {
  Point {
    price: shown.prices.value_at(@x / @width),
    amount: shown.amounts.value_at(1.0 - @y / @height),
  }
}

fn Spot.distance(self, to: Point, shown: Frame) -> F64 {
  (shown.x(to.price) * @width / 100.0 - @x).hypot(shown.y(to.amount) * @height / 100.0 - @y)
}

fn Spot.pull(self, shown: Frame) -> Pull {
  Pull {
    price: shown.prices.value_at(pull_reach / @width) - shown.prices.low,
    amount: shown.amounts.value_at(pull_reach / @height) - shown.amounts.low,
  }
}
