// Turns a drawn line into one that options can build, which bends only at listed strikes and only
// by whole lots.
import json { Json }
import ./drawing {
  Drawing, Side, Turn, are_turns_of, end_stretch, gaps_add_up, is_within, passes_through,
  stretch_at, turns_at,
}
import ./money { divide_rounded, is_rounded }
import ./quotes { Chain, are_strikes_of, is_nearest_strike }
import ./ticket { LotSize, Ticket, call_value, is_quoted, true_payoff }

part fit_spec
part proofs/fit
part proofs/exact_fit

pub type Method = each_corner | every_strike
pub Method is Json

// At this strike, the slope changes by this many lots.
pub data Bend { strike: Int, lots: Int }

// There's a bend for each listed strike, in order, though most are of no lots. `level` is the
// payoff at a price of zero, and `left_lots` is the slope there.
pub data Fit { level: Int, left_lots: Int, bends: List<Bend>, lot_size: LotSize }

pub spec fn bent(bends: [Bend], price: Int) -> Int {
  bends.sum(bend => bend.lots * call_value(bend.strike, price))
}

pub spec fn fitted_payoff(fit: Fit, price: Int) -> Int {
  fit.level + fit.lot_size * (fit.left_lots * price + bent(fit.bends, price))
}

pub spec fn is_on_strikes(fit: Fit, chain: Chain) -> Bool {
  are_strikes_of(fit.bends.map(bend => bend.strike), chain)
}

pub fn of(drawn: Drawing, chain: Chain, lot_size: LotSize, method: Method) -> Fit {
  claim result.lot_size == lot_size and is_on_strikes(result, chain)
  claim follows_the_ends(result, drawn)
  claim if never_turns(drawn) { is_near(result, drawn, chain.at_the_money(), 0) }
  claim if method == :each_corner { follows_each_corner(result, drawn, chain) }
  claim if method == :each_corner { bends_only_for_turns(result, drawn, chain) }
  claim if method == :every_strike { steers_by_every_strike(result, drawn, chain) }

  // A line that can be built as it's drawn isn't changed by the rounding.
  claim every held: Ticket {
    if pays_exactly(held, drawn, chain, lot_size) { pays_the_fit(held, result) }
  }

  fit = match method {
    :each_corner => by_each_corner(drawn, chain, lot_size)
    :every_strike => by_every_strike(drawn, chain, lot_size)
  }

  prove every held: Ticket {
    if pays_exactly(held, drawn, chain, lot_size) { pays_the_fit(held, fit) }
  } by {
    is_exact(fit, held, drawn, chain, chain.at_the_money())
  }

  fit
}

// A strike, and the payoff that the fit aims for there.
data Target { strike: Int, payoff: Int }

// Moves each turn to its nearest strike, and rounds the slopes between them. To round the changes
// of slope would be simpler, but then the errors add up, and a flat end could come out sloping.
fn by_each_corner(drawn: Drawing, chain: Chain, lot_size: LotSize) -> Fit {
  claim result.lot_size == lot_size and is_on_strikes(result, chain)
  claim follows_the_ends(result, drawn)
  claim if never_turns(drawn) { is_near(result, drawn, chain.at_the_money(), 0) }
  claim follows_each_corner(result, drawn, chain)
  claim bends_only_for_turns(result, drawn, chain)

  (strikes, turns) = (chain.strikes(), drawn.turns())
  moved = turns.map(turn => target_for(turn, drawn, chain, strikes))
  proof stay_in_order(turns, moved, drawn, chain)

  (left, right) = (end_lots(drawn, :left, lot_size), end_lots(drawn, :right, lot_size))
  slopes = [left] + strikes.map(strike => lots_above(strike, moved, left, right, lot_size))
  pinned = anchor(moved, drawn, chain)
  fit = from_slopes(strikes, slopes, lot_size).through(pinned.strike, pinned.payoff)
  prove every at, bend in fit.bends {
    is_slope_above(lots_after(fit, at + 1), bend.strike, moved, left, right, lot_size)
  } by {
    prove lots_after(fit, at + 1) == slopes[at + 1] and bend.strike == strikes[at]
  }

  proof joins_by_its_slopes(fit, moved, right, chain)
  prove if moved.is_empty() { is_closest(left, drawn.right_slope, 1, lot_size) } by {
    drawing.keeps_its_slope(drawn, 0, money.max_price)
    is_closest_to_parallel(left, end_stretch(drawn, :left), end_stretch(drawn, :right), lot_size)
  }

  proof bends_only_at_targets(fit, moved, chain)
  fit
}

fn target_for(turn: Turn, drawn: Drawing, chain: Chain, strikes: [Int]) -> Target {
  proved require are_strikes_of(strikes, chain)
  claim moves_to(turn, result, drawn, chain)

  strike = chain.nearest_strike(turn.price)

  // A turn outside the strikes would steepen the line between them, if it brought its own height.
  is_outside = turn.price < strikes[0] or turn.price > strikes[strikes.size - 1]
  Target { strike, payoff: if is_outside { drawn.payoff_at(strike) } else { turn.payoff } }
}

fn lots_above(strike: Int, moved: [Target], left: Int, right: Int, lot_size: LotSize) -> Int {
  proved require are_in_order(moved)
  claim is_slope_above(result, strike, moved, left, right, lot_size)

  from = moved.last_where(it => it.strike <= strike) else return left
  to = moved.first_where(it => it.strike > strike) else return right
  divide_rounded(to.payoff - from.payoff, (to.strike - from.strike) * lot_size)
}

// Walks outward from one strike, and steers back toward the drawing at each of the others.
fn by_every_strike(drawn: Drawing, chain: Chain, lot_size: LotSize) -> Fit {
  claim result.lot_size == lot_size and is_on_strikes(result, chain)
  claim follows_the_ends(result, drawn)
  claim if never_turns(drawn) { is_near(result, drawn, chain.at_the_money(), 0) }
  claim steers_by_every_strike(result, drawn, chain)

  (strikes, turns) = (chain.strikes(), drawn.turns())
  moved = turns.map(it => Target { strike: chain.nearest_strike(it.price), payoff: it.payoff })
  start = strikes.find(anchor(moved, drawn, chain).strike) else panic("it's pinned at a strike")
  prove can_start_at(strikes[start], drawn, chain)
  prove if never_turns(drawn) { moved.is_empty() and strikes[start] == chain.at_the_money() }
  (downward, upward) = (strikes[..start + 1].reversed(), strikes[start..])
  (below, above) = (steer(drawn, downward, lot_size), steer(drawn, upward, lot_size))
  spec (slopes_below, slopes_above) = (below, above)
  slopes = [end_lots(drawn, :left, lot_size)]
    + below.reversed()
    + above
    + [end_lots(drawn, :right, lot_size)]
  fit = from_slopes(strikes, slopes, lot_size)
    .through(strikes[start], drawn.payoff_at(strikes[start]))

  // The outer slopes are the ends', and each walk climbs by the slopes that it chose.
  prove fit.left_lots == slopes[0] and lots_after(fit, strikes.size) == slopes[strikes.size]
  prove follows_the_ends(fit, drawn)
  prove is_near(fit, drawn, strikes[start], 0)
  proof climbs_by_its_slopes(fit, strikes, slopes)
  prove climbs_by(fit, upward, slopes_above)
  prove climbs_by(fit, downward, slopes_below)
  prove stays_near(fit, drawn, upward) and stays_near(fit, drawn, downward)
  proof is_near_both_ways(fit, drawn, strikes, start)
  prove fit.bends[start].strike == strikes[start]
  fit
}

// Returns the slope in lots from each of the strikes to the next.
fn steer(drawn: Drawing, strikes: [Int], lot_size: LotSize) -> List<Int> {
  proved require not strikes.is_empty() and every strike in strikes { strike >= 0 }
  spec start = drawn.payoff_at(strikes[0])
  claim result.size == strikes.size - 1
  claim every fit: Fit {
    if fit.lot_size == lot_size
        and fitted_payoff(fit, strikes[0]) == start
        and climbs_by(fit, strikes, result) {
      stays_near(fit, drawn, strikes)
    }
  }

  var slopes = List<Int>(), reached = drawn.payoff_at(strikes[0])
  for at in 1..strikes.size {
    invariant slopes.size == at - 1
    invariant every fit: Fit {
      if fit.lot_size == lot_size
          and fitted_payoff(fit, strikes[0]) == start
          and climbs_by(fit, strikes, slopes) {
        fitted_payoff(fit, strikes[at - 1]) == reached and stays_near(fit, drawn, strikes[..at])
      }
    }

    one_lot = (strikes[at] - strikes[at - 1]) * lot_size
    climb = divide_rounded(drawn.payoff_at(strikes[at]) - reached, one_lot.abs())
    reached += climb * one_lot.abs()
    prove is_within(stretch_at(drawn, strikes[at]), strikes[at], reached, one_lot.abs() / 2) by {
      gaps_add_up(
        stretch_at(drawn, strikes[at]),
        strikes[at],
        drawn.payoff_at(strikes[at]),
        reached,
        one_lot.abs() / 2,
      )
    }

    slopes.push(if one_lot > 0 { climb } else { -climb })
  }

  slopes
}

fn end_lots(drawn: Drawing, side: Side, lot_size: LotSize) -> Int {
  claim is_closest(result, end_stretch(drawn, side).rise, end_stretch(drawn, side).run, lot_size)

  gradient = drawn.end_gradient(side)
  divide_rounded(gradient.rise, gradient.run * lot_size)
}

// The fit is pinned at the turn that's closest to zero. Then a line that starts from zero needs no
// cash, however it's rounded. A line that never turns is pinned at today's price.
fn anchor(turns: [Target], drawn: Drawing, chain: Chain) -> Target {
  claim if turns.is_empty() {
    result.strike == chain.at_the_money()
      and is_within(stretch_at(drawn, result.strike), result.strike, result.payoff, 0)
  } else {
    is_closest_to_zero(result, turns)
  }

  if turns.min_by(turn => turn.payoff.abs()) is some(closest) { return closest }
  today = chain.at_the_money()
  Target { strike: today, payoff: drawn.payoff_at(today) }
}

// `slopes` has the slope below the first strike, and then the slope above each.
fn from_slopes(strikes: [Int], slopes: [Int], lot_size: LotSize) -> Fit {
  claim result.lot_size == lot_size and result.bends.map(bend => bend.strike) == strikes
  claim every passed in 0..=strikes.size { slopes.get(passed) == lots_after(result, passed) }

  bends = List.filled_by(strikes.size, at => Bend {
    strike: strikes[at],
    lots: slopes[at + 1] - slopes[at],
  })

  fit = Fit { level: 0, left_lots: slopes[0], bends, lot_size }
  prove every passed in 0..=strikes.size { slopes.get(passed) == lots_after(fit, passed) }
  fit
}

fn Fit.through(self, price: Int, payoff: Int) -> Fit {
  claim fitted_payoff(result, price) == payoff
  claim result == Fit { ..self, level: result.level }

  climb = @left_lots * price + @bends.sum(bend => bend.lots * max(price - bend.strike, 0))
  Fit { ..self, level: payoff - @lot_size * climb }
}
