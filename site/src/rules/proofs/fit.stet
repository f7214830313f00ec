// How a fit's slopes add up to its heights.
part of fit

import ../drawing { Stretch, are_parallel }
import ../quotes { has_strike }

// From each of these prices to the next, the fit climbs as a straight line of that many lots would.
spec fn climbs_by(fit: Fit, prices: [Int], slopes: [Int]) -> Bool {
  slopes.size < prices.size and every at, lots in slopes {
    fitted_payoff(fit, prices[at + 1]) - fitted_payoff(fit, prices[at])
      == lots * (prices[at + 1] - prices[at]) * fit.lot_size
  }
}

spec fn stays_near(fit: Fit, drawn: Drawing, prices: [Int]) -> Bool {
  every at in 1..prices.size {
    is_near(fit, drawn, prices[at], ((prices[at] - prices[at - 1]) * fit.lot_size).abs() / 2)
  }
}

proof fn is_straight_between_bends(fit: Fit, passed: Int, from: Int, to: Int) {
  require 0 <= passed <= fit.bends.size and from <= to
  require every at, bend in fit.bends {
    if at < passed { bend.strike <= from } else { to <= bend.strike }
  }

  claim fitted_payoff(fit, to) - fitted_payoff(fit, from)
    == lots_after(fit, passed) * (to - from) * fit.lot_size

  passed_bends_climb(fit.bends[..passed], from, to)
  prove bent(fit.bends[passed..], from) == 0 and bent(fit.bends[passed..], to) == 0
}

proof fn passed_bends_climb(bends: [Bend], from: Int, to: Int) {
  require from <= to and every bend in bends { bend.strike <= from }
  claim bent(bends, to) - bent(bends, from) == bends.sum(bend => bend.lots) * (to - from)

  if bends.size > 0 { passed_bends_climb(bends[..bends.size - 1], from, to) }
}

proof fn climbs_by_its_slopes(fit: Fit, strikes: [Int], slopes: [Int]) {
  require fit.bends.map(bend => bend.strike) == strikes
  require every later in 0..strikes.size {
    every earlier in 0..later { strikes[earlier] < strikes[later] }
  }

  require slopes.size == strikes.size + 1
    and every passed in 0..=strikes.size { slopes.get(passed) == lots_after(fit, passed) }
  claim every at in 1..strikes.size {
    fitted_payoff(fit, strikes[at]) - fitted_payoff(fit, strikes[at - 1])
      == slopes[at] * (strikes[at] - strikes[at - 1]) * fit.lot_size
  } by {
    is_straight_between_bends(fit, at, strikes[at - 1], strikes[at])
  }
}

proof fn is_near_both_ways(fit: Fit, drawn: Drawing, strikes: [Int], start: Int) {
  require fit.bends.map(bend => bend.strike) == strikes and 0 <= start < strikes.size
  require every at in 1..strikes.size { strikes[at - 1] < strikes[at] }
  require is_near(fit, drawn, strikes[start], 0)
  require stays_near(fit, drawn, strikes[..start + 1].reversed())
    and stays_near(fit, drawn, strikes[start..])
  claim follows_every_strike(fit, drawn, start)

  spec downward = strikes[..start + 1].reversed()
  prove every at in 1..start + 1 {
    is_near(fit, drawn, strikes[at - 1], (strikes[at] - strikes[at - 1]) * fit.lot_size / 2)
  } by {
    prove downward[start - at + 1] == strikes[at - 1] and downward[start - at] == strikes[at]
  }
}

spec fn are_in_order(moved: [Target]) -> Bool {
  every later in 0..moved.size {
    every earlier in 0..later { moved[earlier].strike <= moved[later].strike }
  }
}

// No turn passes another on the way to its strike.
proof fn stay_in_order(turns: [Turn], moved: [Target], drawn: Drawing, chain: Chain) {
  require are_moved(turns, moved, drawn, chain)
  claim are_in_order(moved)
}

proof fn is_closest_to_parallel(lots: Int, first: Stretch, second: Stretch, lot_size: Int) {
  require first.run > 0 and second.run > 0 and lot_size > 0 and are_parallel(first, second)
  require is_closest(lots, first.rise, first.run, lot_size)
  claim is_closest(lots, second.rise, second.run, lot_size)
}

// Any price is below all the targets, at or above them all, or between two neighbors.
proof fn has_a_place(moved: [Target], price: Int) {
  require are_in_order(moved)
  claim (every target in moved { price < target.strike })
    or (every target in moved { target.strike <= price })
    or any next in 1..moved.size { moved[next - 1].strike <= price < moved[next].strike }

  if moved.size > 1 { has_a_place(moved[..moved.size - 1], price) }
}

proof fn bends_only_at_targets(fit: Fit, moved: [Target], chain: Chain) {
  require is_on_strikes(fit, chain) and joins(fit, moved) and are_in_order(moved)
  require every target in moved { has_strike(chain, target.strike) }
  claim every at, bend in fit.bends {
    bend.lots == 0 or any target in moved { target.strike == bend.strike }
  } by {
    if every target in moved { target.strike != bend.strike } {
      has_a_place(moved, bend.strike)
      prove joins_at(fit, moved, bend.strike, lots_after(fit, at + 1))
      prove lots_after(fit, at + 1) == lots_after(fit, at) + bend.lots
      if at > 0 {
        spec below = fit.bends[at - 1].strike
        prove joins_at(fit, moved, below, lots_after(fit, at))
        prove every target in moved { (target.strike <= below) == (target.strike <= bend.strike) }
        prove every next in 1..moved.size {
          if moved[next - 1].strike <= bend.strike < moved[next].strike { bend.lots == 0 }
        }
      }
    }
  }
}

spec fn is_slope_above(
  lots: Int,
  strike: Int,
  moved: [Target],
  left: Int,
  right: Int,
  lot_size: Int,
) -> Bool {
  if every target in moved { strike < target.strike } { return lots == left }
  if every target in moved { target.strike <= strike } { return lots == right }
  every next in 1..moved.size {
    (from, to) = (moved[next - 1], moved[next])
    if from.strike <= strike < to.strike {
      is_closest(lots, to.payoff - from.payoff, to.strike - from.strike, lot_size)
    }
  }
}

proof fn joins_by_its_slopes(fit: Fit, moved: [Target], right: Int, chain: Chain) {
  require is_on_strikes(fit, chain) and every target in moved { has_strike(chain, target.strike) }
  require every at, bend in fit.bends {
    is_slope_above(lots_after(fit, at + 1), bend.strike, moved, fit.left_lots, right, fit.lot_size)
  }

  claim lots_after(fit, fit.bends.size) == if moved.is_empty() { fit.left_lots } else { right }
  claim every at, bend in fit.bends { joins_at(fit, moved, bend.strike, lots_after(fit, at + 1)) }

  spec highest = fit.bends[fit.bends.size - 1].strike
  prove every target in moved { target.strike <= highest }
}
