// Finds the cheapest way to build a line with shares. A split takes puts at the lowest few bends
// and calls at the rest, or the other kind where that one isn't listed. Shares make up the slope.
import ./assembly { can_share_all }
import ./fit { Bend, Fit }
import ./interest { Interest }
import ./quotes { Chain, ShareQuote, has_strike }
import ./ticket { Position, Shares, Ticket }

// Returns the lots of puts at each bend. They leave no slope for shares only if every split does.
pub fn puts(fit: Fit, chain: Chain, share: ShareQuote, interest: Interest) -> List<Int> {
  claim if every bend in fit.bends { has_strike(chain, bend.strike) } {
    can_share_all(fit.bends, result, chain)
  }

  split(fit, chain, cheapest(fit, chain, share, interest) else 0)
}

// The split that prefers puts at this many of the lowest strikes.
fn split(fit: Fit, chain: Chain, count: Int) -> List<Int> {
  List.filled_by(fit.bends.size, at => {
    bend = fit.bends[at]
    is_put = if at < count {
      chain.find(:put, bend.strike) is not none
    } else {
      chain.find(:call, bend.strike) is none
    }

    if is_put { bend.lots } else { 0 }
  })
}

// Of the splits that trade shares, returns the count of the cheapest, or the lowest on a tie. Each
// differs from the last at one bend, so it keeps running totals and doesn't assemble them all.
fn cheapest(fit: Fit, chain: Chain, share: ShareQuote, interest: Interest) -> Int? {
  var share_lots = fit.left_lots, cash = fit.level, extra_premium = 0
  for at, lots in split(fit, chain, 0) {
    share_lots += lots
    cash -= fit.lot_size * lots * fit.bends[at].strike
  }

  var costs = List<(Int, Int)>()
  for count in 0..=fit.bends.size {
    if count > 0 {
      Bend { strike, lots } = fit.bends[count - 1]
      if lots == 0 { continue }
      call = Position { quote: chain.find(:call, strike) else continue, lots }
      put = Position { quote: chain.find(:put, strike) else continue, lots }
      extra_premium += put.cost(fit.lot_size) - call.cost(fit.lot_size)
      share_lots += lots
      cash -= fit.lot_size * lots * strike
    }

    if share_lots == 0 { continue }
    shares = Shares { quote: share, lots: share_lots }
    rest = Ticket { shares, positions: [], lot_size: fit.lot_size, cash, interest }
    costs.push((extra_premium + rest.cost(), count))
  }

  (try costs.min()).1
}
