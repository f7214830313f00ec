// Carries a line over to the strikes of another share. It goes by the line's turns, so that the
// corners that don't turn have no say.
import ./drawing { Corner, Drawing, Payoff, Slope }
import ./money { Price, divide_rounded }

// `from` and `to` are the lowest and highest of the old strikes and of the new. The old share's
// price `today` stands in for the turns of a line that has none.
pub data Move { from: (Int, Int), to: (Int, Int), today: Int }

// Returns none if the line should stay where it is: it needn't move, or it wouldn't fit the limits.
pub fn Move.carry(self, drawn: Drawing) -> Drawing? {
  turns = drawn.turns()
  if not @leaves_behind(turns.first()?.price else @today, turns.last()?.price else @today) {
    return none
  }

  // Whatever lands below $0 is cut off, and the left end takes the slope that was there.
  kept = turns.filter(turn => @moved(turn.price) > 0)
  start = kept.first()?.before else drawn.end_gradient(:right)
  left_slope = try Slope.of(divide_rounded(start.rise, start.run))

  var corners = List<Corner>()
  for old_price in if kept.is_empty() { [@today] } else { kept.map(turn => turn.price) } {
    // Two turns that land on one cent are kept apart, so that a cliff stays a cliff.
    price = try Price.of(max(@moved(old_price), corners.last().map(it => it.price + 1) else 0))
    old_payoff = try Payoff.of(drawn.payoff_at(old_price))
    corners.push(Corner { price, payoff: try Payoff.of(@scaled(old_payoff)) })
  }

  bare = Drawing { corners, left_slope, right_slope: drawn.right_slope }
  bare.with_corners_added(drawn.corners.map(corner => @moved(corner.price)))
}

// The new strikes miss all the prices from `first` to `last`, and by more than the old ones did.
fn Move.leaves_behind(self, first: Int, last: Int) -> Bool {
  @to.0 > max(last, @from.0) or @to.1 < min(first, @from.1)
}

fn Move.moved(self, price: Int) -> Int { @to.0 + @scaled(price - @from.0) }

// A single strike gives no scale, so then the line only slides.
fn Move.scaled(self, amount: Int) -> Int {
  (old_span, span) = (@from.1 - @from.0, @to.1 - @to.0)
  if old_span > 0 and span > 0 { divide_rounded(amount * span, old_span) } else { amount }
}
