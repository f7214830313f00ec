// Turns a drawn line into one that options can build, which bends only at listed strikes and only
// by whole lots.
import json { Json }
import ./drawing { Drawing, Side }
import ./money { divide_rounded }
import ./quotes { Chain, are_strikes_of }
import ./ticket { LotSize, call_value }

pub type Method = each_corner | every_strike
pub Method is Json

// At this strike, the slope changes by this many lots.
pub data Bend { strike: Int, lots: Int }

// There's a bend for each listed strike, in order, though most are of no lots. `level` is the
// payoff at a price of zero, and `left_lots` is the slope there.
pub data Fit { level: Int, left_lots: Int, bends: List<Bend>, lot_size: LotSize }

pub spec fn bent(bends: [Bend], price: Int) -> Int {
  bends.sum(bend => bend.lots * call_value(bend.strike, price))
}

pub spec fn fitted_payoff(fit: Fit, price: Int) -> Int {
  fit.level + fit.lot_size * (fit.left_lots * price + bent(fit.bends, price))
}

pub spec fn is_on_strikes(fit: Fit, chain: Chain) -> Bool {
  are_strikes_of(fit.bends.map(bend => bend.strike), chain)
}

pub fn of(drawn: Drawing, chain: Chain, lot_size: LotSize, method: Method) -> Fit {
  claim result.lot_size == lot_size and is_on_strikes(result, chain)

  match method {
    :each_corner => by_each_corner(drawn, chain, lot_size)
    :every_strike => by_every_strike(drawn, chain, lot_size)
  }
}

// A strike, and the payoff that the fit aims for there.
data Target { strike: Int, payoff: Int }

// Moves each turn to its nearest strike, and rounds the slopes between them. To round the changes
// of slope would be simpler, but then the errors add up, and a flat end could come out sloping.
fn by_each_corner(drawn: Drawing, chain: Chain, lot_size: LotSize) -> Fit {
  strikes = chain.strikes()
  moved = drawn.turns().map(turn => {
    strike = chain.nearest_strike(turn.price)

    // A turn outside the strikes would steepen the line between them, if it brought its own height.
    is_outside = turn.price < strikes[0] or turn.price > strikes[strikes.size - 1]
    Target { strike, payoff: if is_outside { drawn.payoff_at(strike) } else { turn.payoff } }
  })

  (left, right) = (end_lots(drawn, :left, lot_size), end_lots(drawn, :right, lot_size))
  slopes = [left] + strikes.map(strike => {
    from = moved.last_where(it => it.strike <= strike) else return left
    to = moved.first_where(it => it.strike > strike) else return right
    divide_rounded(to.payoff - from.payoff, (to.strike - from.strike) * lot_size)
  })

  pinned = anchor(moved, drawn, chain)
  from_slopes(strikes, slopes, lot_size).through(pinned.strike, pinned.payoff)
}

// Walks outward from one strike, and steers back toward the drawing at each of the others.
fn by_every_strike(drawn: Drawing, chain: Chain, lot_size: LotSize) -> Fit {
  strikes = chain.strikes()
  turns =
    drawn.turns().map(it => Target { strike: chain.nearest_strike(it.price), payoff: it.payoff })
  start = anchor(turns, drawn, chain).strike
  slopes = [end_lots(drawn, :left, lot_size)]
    + steer(drawn, strikes.filter(it => it <= start).reversed(), lot_size).reversed()
    + steer(drawn, strikes.filter(it => it >= start), lot_size)
    + [end_lots(drawn, :right, lot_size)]
  from_slopes(strikes, slopes, lot_size).through(start, drawn.payoff_at(start))
}

// Returns the slope in lots from each of the strikes to the next.
fn steer(drawn: Drawing, strikes: [Int], lot_size: LotSize) -> List<Int> {
  var slopes = List<Int>(), reached = drawn.payoff_at(strikes[0])
  for at in 1..strikes.size {
    one_lot = (strikes[at] - strikes[at - 1]) * lot_size
    climb = divide_rounded(drawn.payoff_at(strikes[at]) - reached, one_lot.abs())
    reached += climb * one_lot.abs()
    slopes.push(if one_lot > 0 { climb } else { -climb })
  }

  slopes
}

fn end_lots(drawn: Drawing, side: Side, lot_size: LotSize) -> Int {
  gradient = drawn.end_gradient(side)
  divide_rounded(gradient.rise, gradient.run * lot_size)
}

// The fit is pinned at the turn that's closest to zero. Then a line that starts from zero needs no
// cash, however it's rounded. A line that never turns is pinned at today's price.
fn anchor(turns: [Target], drawn: Drawing, chain: Chain) -> Target {
  if turns.min_by(turn => turn.payoff.abs()) is some(closest) { return closest }
  today = chain.at_the_money()
  Target { strike: today, payoff: drawn.payoff_at(today) }
}

// `slopes` has the slope below the first strike, and then the slope above each.
fn from_slopes(strikes: [Int], slopes: [Int], lot_size: LotSize) -> Fit {
  claim result.lot_size == lot_size and result.bends.map(bend => bend.strike) == strikes

  bends = List.filled_by(strikes.size, at => Bend {
    strike: strikes[at],
    lots: slopes[at + 1] - slopes[at],
  })

  Fit { level: 0, left_lots: slopes[0], bends, lot_size }
}

fn Fit.through(self, price: Int, payoff: Int) -> Fit {
  claim fitted_payoff(result, price) == payoff

  climb = @left_lots * price + @bends.sum(bend => bend.lots * max(price - bend.strike, 0))
  Fit { ..self, level: payoff - @lot_size * climb }
}
