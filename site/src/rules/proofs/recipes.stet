// Why a line that any options can build is never refused. If no strike has both a call and a
// put, there's only one way to share out the bends, so it's the way that those positions use.
part of recipes

import ../assembly { can_share_all }
import ../fit { bent }
import ../ticket { Position, worth }
import ../money

spec fn lots_at(positions: [Position], strike: Int) -> Int {
  positions.sum(it => if it.quote.strike == strike { it.lots } else { 0 })
}

spec fn puts_at(positions: [Position], strike: Int) -> Int {
  positions.sum(it => if it.quote.kind == :put and it.quote.strike == strike { it.lots } else { 0 })
}

proof fn only_share_balances(held: Ticket, fit: Fit, chain: Chain, puts: [Int]) {
  require is_on_strikes(fit, chain) and builds(held, fit, chain) and held.shares is none
  require can_share_all(fit.bends, puts, chain)
  require every bend in fit.bends { not has_both(chain, bend.strike) }
  claim puts.sum() == -fit.left_lots

  prove every at in 0..puts.size { puts[at] == puts_at(held.positions, fit.bends[at].strike) } by {
    bend_is_held(held, fit, chain, at)
  }

  puts_add_up(held.positions, fit.bends.map(bend => bend.strike), puts)
  ticket.only_puts_slope_below_the_strikes(held.positions, 0)
  prove bent(fit.bends, 0) == 0 and bent(fit.bends, 1) == 0
  prove true_payoff(held, 0) == fitted_payoff(fit, 0)
    and true_payoff(held, 1) == fitted_payoff(fit, 1)
}

proof fn bend_is_held(held: Ticket, fit: Fit, chain: Chain, at: Int) {
  require is_on_strikes(fit, chain) and builds(held, fit, chain) and held.shares is none
  require 0 <= at < fit.bends.size
  claim fit.bends[at].lots == lots_at(held.positions, fit.bends[at].strike)

  strike = fit.bends[at].strike
  prove 0 < strike <= money.max_price
  prove true_payoff(held, strike - 1) == fitted_payoff(fit, strike - 1)
  prove true_payoff(held, strike) == fitted_payoff(fit, strike)
  prove true_payoff(held, strike + 1) == fitted_payoff(fit, strike + 1)
  positions_bend(held.positions, strike)
  fit_bends(fit.bends, at)
}

proof fn positions_bend(positions: [Position], strike: Int) {
  claim worth(positions, strike + 1) - 2 * worth(positions, strike) + worth(positions, strike - 1)
    == lots_at(positions, strike)
}

proof fn fit_bends(bends: [Bend], at: Int) {
  require 0 <= at < bends.size
  require every other in 0..bends.size { other == at or bends[other].strike != bends[at].strike }

  spec strike = bends[at].strike
  claim bent(bends, strike + 1) - 2 * bent(bends, strike) + bent(bends, strike - 1)
    == bends[at].lots
}

proof fn puts_add_up(positions: [Position], strikes: [Int], puts: [Int]) {
  require puts.size == strikes.size
  require every later in 0..strikes.size {
    every earlier in 0..later { strikes[earlier] < strikes[later] }
  }

  require every at in 0..puts.size { puts[at] == puts_at(positions, strikes[at]) }
  claim puts.sum()
    == positions.sum(it => if it.quote.kind == :put and strikes.has(it.quote.strike) {
      it.lots
    } else {
      0
    })

  if strikes.size > 0 {
    puts_add_up(positions, strikes[..strikes.size - 1], puts[..puts.size - 1])
  }
}
