// The options that are on offer, and the share itself.
import json { Json }
import ./money { Price }
import ./saved_quotes { SavedChain }

pub type Kind = call | put
pub Kind is Json

// The bid is what a seller gets for each share, and the ask is what a buyer pays. An option
// that nobody asks anything for has no market, and so has no quote.
pub data Quote { kind: Kind, strike: Price, bid: Price, ask: Price }
  where strike > 0 and bid <= ask and ask > 0

pub data ShareQuote { bid: Price, ask: Price } where bid <= ask and ask > 0
pub ShareQuote is Json

// The quotes for one share and one expiry date. No option is quoted twice.
pub type Chain { pub readonly quotes: List<Quote>, pub readonly share: ShareQuote? = none }
  where not quotes.is_empty() and not has_repeats(quotes)

pub Chain is Json

pub Chain is StandIn {
  fn stand_in(self) -> SavedChain { SavedChain.from(self) }
  fn from_stand_in(take saved: SavedChain) -> Chain? { saved.opened() }
}

fn has_repeats(quotes: [Quote]) -> Bool {
  Set.of(quotes.map(quote => (quote.kind, quote.strike))).size < quotes.size
}

pub fn Chain.from(take quotes: List<Quote>, share: ShareQuote? = none) -> Chain? {
  if quotes.is_empty() or has_repeats(quotes) { return none }
  Chain { quotes, share }
}

pub spec fn lists(chain: Chain, kind: Kind, strike: Int) -> Bool {
  any quote in chain.quotes { quote.kind == kind and quote.strike == strike }
}

pub spec fn has_strike(chain: Chain, strike: Int) -> Bool {
  any quote in chain.quotes { quote.strike == strike }
}

pub spec fn has_both(chain: Chain, strike: Int) -> Bool {
  lists(chain, :call, strike) and lists(chain, :put, strike)
}

pub spec fn is_nearest_strike(chain: Chain, price: Int, strike: Int) -> Bool {
  has_strike(chain, strike) and every quote in chain.quotes {
    (near, other) = ((strike - price).abs(), (quote.strike - price).abs())
    near < other or (near == other and strike <= quote.strike)
  }
}

// These are all of the chain's strikes, once each and in order.
pub spec fn are_strikes_of(strikes: [Int], chain: Chain) -> Bool {
  (every strike in strikes { has_strike(chain, strike) })
    and (every quote in chain.quotes { strikes.has(quote.strike) })
    and every later in 0..strikes.size {
      every earlier in 0..later { strikes[earlier] < strikes[later] }
    }
}

pub fn Chain.find(self, kind: Kind, strike: Int) -> Quote? {
  claim if result is some(quote) {
    @quotes.has(quote) and quote.kind == kind and quote.strike == strike
  }

  claim (result is none)
    == (every quote in @quotes { quote.kind != kind or quote.strike != strike })

  @quotes.first_where(quote => quote.kind == kind and quote.strike == strike)
}

// Returns each strike that has a call or a put, from the lowest to the highest.
pub fn Chain.strikes(self) -> List<Int> {
  claim are_strikes_of(result, self)

  var strikes = List<Int>()
  for quote in @quotes.sorted_by(it => it.strike) {
    if strikes.last() != Int(quote.strike) { strikes.push(quote.strike) }
  }

  strikes
}

// Returns the listed strike that's closest to a price, or the lower of two that tie.
pub fn Chain.nearest_strike(self, price: Int) -> Int {
  claim is_nearest_strike(self, price, result)

  nearest = @quotes.min_by(quote => ((quote.strike - price).abs(), quote.strike))
  nearest?.strike else panic("a chain has a quote")
}

// The distances are doubled, since a midpoint may lie between two cents.
spec fn is_nearest_to_midpoint(chain: Chain, share: ShareQuote, strike: Int) -> Bool {
  every quote in chain.quotes {
    near = (2 * strike - share.bid - share.ask).abs()
    other = (2 * quote.strike - share.bid - share.ask).abs()
    near < other or (near == other and strike <= quote.strike)
  }
}

// Returns the strike that's closest to today's share price. If the share isn't quoted, that's where
// a call and a put cost the same. If no strike has both, the middle one stands in.
pub fn Chain.at_the_money(self) -> Int {
  claim has_strike(self, result)
  claim if @share is some(share) { is_nearest_to_midpoint(self, share, result) }

  if @share is some(share) {
    nearest = @quotes.min_by(it => ((2 * it.strike - share.bid - share.ask).abs(), it.strike))
    return nearest?.strike else panic("a chain has a quote")
  }

  differences = @quotes.filter(quote => quote.kind == :call).filter_map(call => {
    put = try @find(:put, call.strike)
    some(((call.bid + call.ask - put.bid - put.ask).abs(), call.strike))
  })

  if differences.min() is some((_, strike)) { return strike }
  strikes = @strikes()
  strikes[strikes.size / 2]
}
