// Turns a drawn line into one that options can build, which bends only at listed strikes and only
// by whole lots.
import json { Json }
import ./drawing { Drawing, Side, end_stretch, gaps_add_up, is_within, stretch_at }
import ./money { divide_rounded }
import ./quotes { Chain, are_strikes_of }
import ./ticket { LotSize, call_value }

part proofs/fit

pub type Method = each_corner | every_strike
pub Method is Json

// At this strike, the slope changes by this many lots.
pub data Bend { strike: Int, lots: Int }

// There's a bend for each listed strike, in order, though most are of no lots. `level` is the
// payoff at a price of zero, and `left_lots` is the slope there.
pub data Fit { level: Int, left_lots: Int, bends: List<Bend>, lot_size: LotSize }

pub spec fn bent(bends: [Bend], price: Int) -> Int {
  bends.sum(bend => bend.lots * call_value(bend.strike, price))
}

pub spec fn fitted_payoff(fit: Fit, price: Int) -> Int {
  fit.level + fit.lot_size * (fit.left_lots * price + bent(fit.bends, price))
}

pub spec fn is_on_strikes(fit: Fit, chain: Chain) -> Bool {
  are_strikes_of(fit.bends.map(bend => bend.strike), chain)
}

// The slope in lots, once this many of the bends have been passed.
pub spec fn lots_after(fit: Fit, passed: Int) -> Int {
  require 0 <= passed <= fit.bends.size

  fit.left_lots + fit.bends[..passed].sum(bend => bend.lots)
}

// No other whole number of lots is closer to this slope.
spec fn is_closest(lots: Int, rise: Int, run: Int, lot_size: Int) -> Bool {
  2 * (lots * run * lot_size - rise).abs() <= run * lot_size
}

spec fn follows_the_ends(fit: Fit, drawn: Drawing) -> Bool {
  (left, right) = (end_stretch(drawn, :left), end_stretch(drawn, :right))
  is_closest(fit.left_lots, left.rise, left.run, fit.lot_size)
    and is_closest(lots_after(fit, fit.bends.size), right.rise, right.run, fit.lot_size)
}

// The fit is no more than `gap` and half a cent from the drawing, at this price.
spec fn is_near(fit: Fit, drawn: Drawing, price: Int, gap: Int) -> Bool {
  is_within(stretch_at(drawn, price), price, fitted_payoff(fit, price), gap)
}

// The fit meets the drawing at one strike. At each other, it misses by no more than half of what
// one lot climbs on the step out to that strike.
spec fn follows_every_strike(fit: Fit, drawn: Drawing, start: Int) -> Bool {
  0 <= start < fit.bends.size
    and is_near(fit, drawn, fit.bends[start].strike, 0)
    and every at in 1..fit.bends.size {
      (lower, upper) = (fit.bends[at - 1].strike, fit.bends[at].strike)
      is_near(
        fit,
        drawn,
        if at > start { upper } else { lower },
        (upper - lower) * fit.lot_size / 2,
      )
    }
}

pub fn of(drawn: Drawing, chain: Chain, lot_size: LotSize, method: Method) -> Fit {
  claim result.lot_size == lot_size and is_on_strikes(result, chain)
  claim if method == :every_strike {
    follows_the_ends(result, drawn)
      and any start: Int { follows_every_strike(result, drawn, start) }
  }

  match method {
    :each_corner => by_each_corner(drawn, chain, lot_size)
    :every_strike => by_every_strike(drawn, chain, lot_size)
  }
}

// A strike, and the payoff that the fit aims for there.
data Target { strike: Int, payoff: Int }

// Moves each turn to its nearest strike, and rounds the slopes between them. To round the changes
// of slope would be simpler, but then the errors add up, and a flat end could come out sloping.
fn by_each_corner(drawn: Drawing, chain: Chain, lot_size: LotSize) -> Fit {
  strikes = chain.strikes()
  moved = drawn.turns().map(turn => {
    strike = chain.nearest_strike(turn.price)

    // A turn outside the strikes would steepen the line between them, if it brought its own height.
    is_outside = turn.price < strikes[0] or turn.price > strikes[strikes.size - 1]
    Target { strike, payoff: if is_outside { drawn.payoff_at(strike) } else { turn.payoff } }
  })

  (left, right) = (end_lots(drawn, :left, lot_size), end_lots(drawn, :right, lot_size))
  slopes = [left] + strikes.map(strike => {
    from = moved.last_where(it => it.strike <= strike) else return left
    to = moved.first_where(it => it.strike > strike) else return right
    divide_rounded(to.payoff - from.payoff, (to.strike - from.strike) * lot_size)
  })

  pinned = anchor(moved, drawn, chain)
  from_slopes(strikes, slopes, lot_size).through(pinned.strike, pinned.payoff)
}

// Walks outward from one strike, and steers back toward the drawing at each of the others.
fn by_every_strike(drawn: Drawing, chain: Chain, lot_size: LotSize) -> Fit {
  claim result.lot_size == lot_size and is_on_strikes(result, chain)
  claim follows_the_ends(result, drawn)
  claim any start: Int { follows_every_strike(result, drawn, start) }

  strikes = chain.strikes()
  turns =
    drawn.turns().map(it => Target { strike: chain.nearest_strike(it.price), payoff: it.payoff })
  start = strikes.find(anchor(turns, drawn, chain).strike) else panic("it's pinned at a strike")
  (downward, upward) = (strikes[..start + 1].reversed(), strikes[start..])
  (below, above) = (steer(drawn, downward, lot_size), steer(drawn, upward, lot_size))
  spec (slopes_below, slopes_above) = (below, above)
  slopes = [end_lots(drawn, :left, lot_size)]
    + below.reversed()
    + above
    + [end_lots(drawn, :right, lot_size)]
  fit = from_slopes(strikes, slopes, lot_size)
    .through(strikes[start], drawn.payoff_at(strikes[start]))
  proof climbs_by_its_slopes(fit, strikes, slopes)
  prove climbs_by(fit, upward, slopes_above)
  prove climbs_by(fit, downward, slopes_below)
  prove stays_near(fit, drawn, upward) and stays_near(fit, drawn, downward)
  proof is_near_both_ways(fit, drawn, strikes, start)
  fit
}

// Returns the slope in lots from each of the strikes to the next.
fn steer(drawn: Drawing, strikes: [Int], lot_size: LotSize) -> List<Int> {
  proved require not strikes.is_empty() and every strike in strikes { strike >= 0 }
  spec start = drawn.payoff_at(strikes[0])
  claim result.size == strikes.size - 1
  claim every fit: Fit {
    if fit.lot_size == lot_size
        and fitted_payoff(fit, strikes[0]) == start
        and climbs_by(fit, strikes, result) {
      stays_near(fit, drawn, strikes)
    }
  }

  var slopes = List<Int>(), reached = drawn.payoff_at(strikes[0])
  for at in 1..strikes.size {
    invariant slopes.size == at - 1
    invariant every fit: Fit {
      if fit.lot_size == lot_size
          and fitted_payoff(fit, strikes[0]) == start
          and climbs_by(fit, strikes, slopes) {
        fitted_payoff(fit, strikes[at - 1]) == reached and stays_near(fit, drawn, strikes[..at])
      }
    }

    one_lot = (strikes[at] - strikes[at - 1]) * lot_size
    climb = divide_rounded(drawn.payoff_at(strikes[at]) - reached, one_lot.abs())
    reached += climb * one_lot.abs()
    prove is_within(stretch_at(drawn, strikes[at]), strikes[at], reached, one_lot.abs() / 2) by {
      gaps_add_up(
        stretch_at(drawn, strikes[at]),
        strikes[at],
        drawn.payoff_at(strikes[at]),
        reached,
        one_lot.abs() / 2,
      )
    }

    spec earlier = slopes
    slopes.push(if one_lot > 0 { climb } else { -climb })
    prove every fit: Fit {
      if climbs_by(fit, strikes, slopes) { climbs_by(fit, strikes, earlier) }
    }
  }

  slopes
}

fn end_lots(drawn: Drawing, side: Side, lot_size: LotSize) -> Int {
  claim is_closest(result, end_stretch(drawn, side).rise, end_stretch(drawn, side).run, lot_size)

  gradient = drawn.end_gradient(side)
  divide_rounded(gradient.rise, gradient.run * lot_size)
}

// The fit is pinned at the turn that's closest to zero. Then a line that starts from zero needs no
// cash, however it's rounded. A line that never turns is pinned at today's price.
fn anchor(turns: [Target], drawn: Drawing, chain: Chain) -> Target {
  if turns.min_by(turn => turn.payoff.abs()) is some(closest) { return closest }
  today = chain.at_the_money()
  Target { strike: today, payoff: drawn.payoff_at(today) }
}

// `slopes` has the slope below the first strike, and then the slope above each.
fn from_slopes(strikes: [Int], slopes: [Int], lot_size: LotSize) -> Fit {
  claim result.lot_size == lot_size and result.bends.map(bend => bend.strike) == strikes
  claim every passed in 0..=strikes.size { slopes.get(passed) == lots_after(result, passed) }

  bends = List.filled_by(strikes.size, at => Bend {
    strike: strikes[at],
    lots: slopes[at + 1] - slopes[at],
  })

  fit = Fit { level: 0, left_lots: slopes[0], bends, lot_size }
  prove every passed in 0..=strikes.size { slopes.get(passed) == lots_after(fit, passed) }
  fit
}

fn Fit.through(self, price: Int, payoff: Int) -> Fit {
  claim fitted_payoff(result, price) == payoff
  claim result == Fit { ..self, level: result.level }

  climb = @left_lots * price + @bends.sum(bend => bend.lots * max(price - bend.strike, 0))
  Fit { ..self, level: payoff - @lot_size * climb }
}
