// Builds a fitted line from calls, puts and shares.
//
// A call and a put at the same strike bend a line alike, so any bend can be shared between them.
// Of the options, only the puts slope at the far left, so their lots have to add up to that slope,
// reversed, unless shares make up the difference. What's left is a constant, and cash makes that
// up.
import ./fit { Bend, Fit, bent, fitted_payoff }
import ./interest { Interest }
import ./quotes { Chain, Kind, ShareQuote, lists }
import ./ticket { Position, Shares, Ticket, call_value, put_value, true_payoff, worth }

pub type Obstacle =
  | unlisted(kind: Kind, strike: Int)
  | unbalanced
  | share_unlisted
  | needs_no_shares

// The bend can be made of this many puts, with calls doing the rest, from options that are quoted.
pub spec fn can_share(bend: Bend, puts: Int, chain: Chain) -> Bool {
  (puts == 0 or lists(chain, :put, bend.strike))
    and (puts == bend.lots or lists(chain, :call, bend.strike))
}

pub spec fn can_share_all(bends: [Bend], puts: [Int], chain: Chain) -> Bool {
  puts.size == bends.size and every at, bend in bends { can_share(bend, puts[at], chain) }
}

// `puts` has the lots of puts to hold at each of the fit's bends, and calls do the rest. Shares are
// only traded if `share` gives their quote.
pub fn assemble(
  fit: Fit,
  puts: [Int],
  chain: Chain,
  interest: Interest,
  share: ShareQuote? = none,
) -> Ticket {
  require puts.size == fit.bends.size
  claim succeeds
    == (can_share_all(fit.bends, puts, chain)
      and (puts.sum() == -fit.left_lots or share is not none))
  claim if succeeds and result.shares is some(shares) { share == shares.quote }
  claim if succeeds {
    result.lot_size == fit.lot_size and result.interest == interest
  }

  claim if succeeds {
    every position in result.positions { chain.quotes.has(position.quote) }
  }

  claim if succeeds {
    every price: Int { true_payoff(result, price) == fitted_payoff(fit, price) }
  }

  var positions = List<Position>(), put_lots = 0, puts_at_zero = 0
  for at, bend in fit.bends {
    invariant every price: Int {
      worth(positions, price) == bent(fit.bends[..at], price) + puts_at_zero - put_lots * price
    }

    hold(edit positions, chain, :put, bend.strike, puts[at])
    hold(edit positions, chain, :call, bend.strike, bend.lots - puts[at])
    put_lots += puts[at]
    puts_at_zero += puts[at] * bend.strike
  }

  share_lots = fit.left_lots + put_lots
  shares: Shares? = if share_lots == 0 {
    none
  } else {
    Shares { quote: share else fail Obstacle.unbalanced, lots: share_lots }
  }

  Ticket {
    shares,
    positions,
    lot_size: fit.lot_size,
    cash: fit.level - fit.lot_size * puts_at_zero,
    interest,
  }
}

fn hold(edit positions: List<Position>, chain: Chain, kind: Kind, strike: Int, lots: Int) {
  claim succeeds == (lots == 0 or lists(chain, kind, strike))
  claim every position in positions {
    (old positions).has(position) or chain.quotes.has(position.quote)
  }

  claim if succeeds {
    every price: Int {
      worth(positions, price)
        == worth(old positions, price)
          + lots
            * (if kind == :call { call_value(strike, price) } else { put_value(strike, price) })
    }
  }

  if lots == 0 { return }
  quote = chain.find(kind, strike) else fail Obstacle.unlisted(kind, strike)
  positions.push(Position { quote, lots })
}
