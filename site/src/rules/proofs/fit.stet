// How a fit's slopes add up to its heights.
part of fit

// From each of these prices to the next, the fit climbs as a straight line of that many lots would.
spec fn climbs_by(fit: Fit, prices: [Int], slopes: [Int]) -> Bool {
  slopes.size < prices.size and every at, lots in slopes {
    fitted_payoff(fit, prices[at + 1]) - fitted_payoff(fit, prices[at])
      == lots * (prices[at + 1] - prices[at]) * fit.lot_size
  }
}

spec fn stays_near(fit: Fit, drawn: Drawing, prices: [Int]) -> Bool {
  every at in 1..prices.size {
    is_near(fit, drawn, prices[at], ((prices[at] - prices[at - 1]) * fit.lot_size).abs() / 2)
  }
}

proof fn is_straight_between_bends(fit: Fit, passed: Int, from: Int, to: Int) {
  require 0 <= passed <= fit.bends.size and from <= to
  require every at, bend in fit.bends {
    if at < passed { bend.strike <= from } else { to <= bend.strike }
  }

  claim fitted_payoff(fit, to) - fitted_payoff(fit, from)
    == lots_after(fit, passed) * (to - from) * fit.lot_size

  passed_bends_climb(fit.bends[..passed], from, to)
  prove bent(fit.bends[passed..], from) == 0 and bent(fit.bends[passed..], to) == 0
  prove fit.bends == fit.bends[..passed] + fit.bends[passed..]
  prove bent(fit.bends, to) - bent(fit.bends, from)
    == fit.bends[..passed].sum(bend => bend.lots) * (to - from)
}

proof fn passed_bends_climb(bends: [Bend], from: Int, to: Int) {
  require from <= to and every bend in bends { bend.strike <= from }
  claim bent(bends, to) - bent(bends, from) == bends.sum(bend => bend.lots) * (to - from)

  if bends.size > 0 { passed_bends_climb(bends[..bends.size - 1], from, to) }
}

proof fn climbs_by_its_slopes(fit: Fit, strikes: [Int], slopes: [Int]) {
  require fit.bends.map(bend => bend.strike) == strikes
  require every later in 0..strikes.size {
    every earlier in 0..later { strikes[earlier] < strikes[later] }
  }

  require slopes.size == strikes.size + 1
    and every passed in 0..=strikes.size { slopes.get(passed) == lots_after(fit, passed) }
  claim every at in 1..strikes.size {
    fitted_payoff(fit, strikes[at]) - fitted_payoff(fit, strikes[at - 1])
      == slopes[at] * (strikes[at] - strikes[at - 1]) * fit.lot_size
  } by {
    is_straight_between_bends(fit, at, strikes[at - 1], strikes[at])
  }
}

proof fn is_near_both_ways(fit: Fit, drawn: Drawing, strikes: [Int], start: Int) {
  require fit.bends.map(bend => bend.strike) == strikes and 0 <= start < strikes.size
  require every at in 1..strikes.size { strikes[at - 1] < strikes[at] }
  require is_near(fit, drawn, strikes[start], 0)
  require stays_near(fit, drawn, strikes[..start + 1].reversed())
    and stays_near(fit, drawn, strikes[start..])
  claim follows_every_strike(fit, drawn, start)

  spec downward = strikes[..start + 1].reversed()
  spec upward = strikes[start..]
  prove every at in 1..start + 1 {
    is_near(fit, drawn, strikes[at - 1], (strikes[at] - strikes[at - 1]) * fit.lot_size / 2)
  } by {
    prove downward[start - at + 1] == strikes[at - 1] and downward[start - at] == strikes[at]
  }

  prove every at in start + 1..strikes.size {
    is_near(fit, drawn, strikes[at], (strikes[at] - strikes[at - 1]) * fit.lot_size / 2)
  } by {
    prove upward[at - start] == strikes[at] and upward[at - start - 1] == strikes[at - 1]
  }
}
