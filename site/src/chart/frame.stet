// Where prices and amounts go in a chart. Places are percentages from its top left corner.
import ../rules/break_evens
import ../rules/ticket { Ticket }
import ../rules/work { Work }
import ./axis { Axis }

pub data Frame { prices: Axis, amounts: Axis }
pub data Point { price: Int, amount: Int }

// The frame that shows every strike, the drawn line and what these positions pay.
pub fn for_payoff(work: Work, held: Ticket?) -> Frame {
  prices = price_axis(work)
  lines = drawn_points(work, prices) + (held.map(it => payoff_points(it, prices)) else [])
  least_span = prices.span() * min(work.lot_size, 100) / 3
  Frame { prices, amounts: axis.around(lines.map(point => point.amount), least_span) }
}

pub fn for_profit(points: [Point], prices: Axis) -> Frame {
  Frame { prices, amounts: axis.around(points.map(point => point.amount), 10_00) }
}

fn price_axis(work: Work) -> Axis {
  prices = (work.chain.strikes() + work.drawn.corners.map(corner => Int(corner.price))).sorted()
  (low, high) = (prices[0], prices[prices.size - 1])
  margin = max((if high > low { high - low } else { high }) / 10, 2)
  Axis { low: max(low - margin, 0), high: high + margin }
}

pub fn drawn_points(work: Work, prices: Axis) -> List<Point> {
  across(prices, work.drawn.corners.map(it => Int(it.price)), price => work.drawn.payoff_at(price))
}

pub fn payoff_points(held: Ticket, prices: Axis) -> List<Point> {
  across(prices, held.positions.map(it => Int(it.quote.strike)), price => held.payoff_at(price))
}

// There's a point at each break-even too, where the shading changes sides.
pub fn profit_points(held: Ticket, prices: Axis) -> List<Point> {
  crossings = break_evens.of(held).flat_map(it => it.prices()).filter(it => prices.has(it))
  strikes = held.positions.map(it => Int(it.quote.strike))
  across(prices, strikes + crossings, price => held.profit_at(price))
}

// Traces a line from one edge to the other, given the prices at which it bends.
fn across(prices: Axis, bends: [Int], amount_at: fn(Int) -> Int) -> List<Point> {
  var points = List<Point>()
  for price in Set.of([prices.low] + bends.sorted() + [prices.high]) {
    points.push(Point { price, amount: amount_at(price) })
  }

  points
}

pub fn Frame.x(self, price: Int) -> F64 { @prices.percent(price) }
pub fn Frame.y(self, amount: Int) -> F64 { 100.0 - @amounts.percent(amount) }

// Writes points as an SVG polyline takes them.
pub fn Frame.path(self, points: [Point]) -> Text {
  points.map(it => "{@x(it.price).to_fixed(2)},{@y(it.amount).to_fixed(2)}").join(" ")
}

// The outline of the area between a line and zero.
pub fn Frame.area(self, points: [Point]) -> Text {
  (start, end) = (Point { price: @prices.low, amount: 0 }, Point { price: @prices.high, amount: 0 })
  @path([start] + points + [end])
}
