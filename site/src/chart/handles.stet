// The parts of the drawn line that can be taken hold of, and where a drag or a key puts them.
import ../rules/drawing { Corner, Drawing, Side }
import ../rules/money { divide_rounded }
import ../rules/work { Work }
import ./frame { Frame, Point }

pub type Handle = corner(Size) | end(Side)

// How close the pointer has to come to a strike or to a whole lot's slope to be pulled onto it, in
// cents along each axis.
pub data Pull { price: Int, amount: Int }

// Returns the handles from left to right. An end has none if its corner is at the chart's edge.
pub fn all(drawn: Drawing, shown: Frame) -> List<Handle> {
  var found = List<Handle>()
  if end_price(:left, shown) < drawn.outer_corner(:left).price { found.push(:end(:left)) }
  for at in 0..drawn.corners.size { found.push(:corner(at)) }
  if end_price(:right, shown) > drawn.outer_corner(:right).price { found.push(:end(:right)) }
  found
}

pub fn Handle.point(self, drawn: Drawing, shown: Frame) -> Point {
  price = match self {
    :corner(at) => Int(drawn.corners[at].price)
    :end(side) => end_price(side, shown)
  }

  Point { price, amount: drawn.payoff_at(price) }
}

pub fn Handle.label(self) -> Text {
  match self {
    :corner(at) => "Corner {at + 1}"
    :end(:left) => "Left end"
    :end(:right) => "Right end"
  }
}

fn end_price(side: Side, shown: Frame) -> Int {
  inset = shown.prices.span() / 60
  if side == :left { shown.prices.low + inset } else { shown.prices.high - inset }
}

// Adds a corner in the middle of the longest stretch that can take one, or the later of two that
// tie.
pub fn with_roomiest_corner(drawn: Drawing, shown: Frame) -> (Drawing, Size)? {
  stops = [shown.prices.low]
    + drawn.corners.map(it => Int(it.price))
    + [min(shown.prices.high, money.max_price)]
  stretches = List.filled_by(stops.size - 1, at => (stops[at], stops[at + 1]))
  for (from, to) in stretches.sorted_by(it => it.1 - it.0).reversed() {
    added = drawn.with_corner_added(shown.prices.rounded((from + to) / 2))
    if added is not none { return added }
  }

  none
}

pub fn Handle.dragged(self, to: Point, work: Work, shown: Frame, pull: Pull) -> Drawing {
  match self {
    :corner(at) => {
      price = work.drawn.between_neighbors(at, snapped_price(to.price, work, shown, pull))
      payoff = snapped_payoff(at, Point { ..to, price }, work, shown, pull)
      work.drawn.with_corner_moved(at, Corner.near(price, payoff))
    }
    :end(side) => tilted(side, Point { ..to, price: end_price(side, shown) }, work, pull)
  }
}

pub fn snapped_price(price: Int, work: Work, shown: Frame, pull: Pull) -> Int {
  // No left end has to fit below a corner at $0, so that pulls as a strike does.
  if shown.prices.low == 0 and price <= pull.price { return 0 }
  on_chart = price.clamp(end_price(:left, shown), end_price(:right, shown))
  strike = work.chain.nearest_strike(on_chart)
  if (strike - on_chart).abs() <= pull.price { strike } else { shown.prices.rounded(on_chart) }
}

fn snapped_payoff(at: Size, to: Point, work: Work, shown: Frame, pull: Pull) -> Int {
  neighbors = [at - 1, at + 1].filter_map(other => work.drawn.corners.get(other).map(it => copy it))
  in_whole_lots = neighbors.map(neighbor => whole_lots_from(neighbor, to, work))
  match in_whole_lots.min_by(amount => (amount - to.amount).abs()) {
    some(amount) if (amount - to.amount).abs() <= pull.amount => amount
    else => shown.amounts.rounded(to.amount)
  }
}

fn tilted(side: Side, to: Point, work: Work, pull: Pull) -> Drawing {
  pivot = work.drawn.outer_corner(side)
  whole = whole_lots_from(pivot, to, work)
  amount = if (whole - to.amount).abs() <= pull.amount { whole } else { to.amount }
  climb = divide_rounded(amount - pivot.payoff, (to.price - pivot.price).abs())
  work.drawn.with_slope(side, if side == :left { -climb } else { climb })
}

// The amount closest to the point's that a slope of whole lots reaches from a corner.
fn whole_lots_from(corner: Corner, to: Point, work: Work) -> Int {
  one_lot = (to.price - corner.price).abs() * work.lot_size
  corner.payoff + one_lot * divide_rounded(to.amount - corner.payoff, one_lot)
}

// Moves a handle as an arrow key does. A corner goes by a small round step, and an end by a lot.
pub fn Handle.nudged(self, across: Int, up: Int, work: Work, shown: Frame) -> Drawing {
  match self {
    :corner(at) => {
      corner = work.drawn.corners[at]
      price = corner.price + across * shown.prices.fine_step()
      payoff = corner.payoff + up * shown.amounts.fine_step()
      work.drawn.with_corner_moved(at, Corner.near(price, payoff))
    }
    :end(side) => {
      turn = (if side == :left { -up } else { up }) * work.lot_size
      work.drawn.with_slope(side, work.drawn.slope(side) + turn)
    }
  }
}
