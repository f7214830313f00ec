import ./helpers { SmallLots, SmallPrice }
import ./quotes { Kind, Quote }
import ./recipes { Outcome }

type Listed = only_call | only_put | both
data Rung { lots: SmallLots, listed: Listed, call_bid: SmallPrice, put_bid: SmallPrice }

// The numbers are tiny, so that splits often cost the same.
data Market {
  rungs: [Rung; 4],
  left_lots: SmallLots,
  level: i8,
  share_bid: SmallPrice,
  lot_size: Few,
}

type Few = Int where 1 <= it <= 3

fn Market.laid_out(self) -> (Fit, Chain) {
  var listed = List<Quote>(), bends = List<Bend>()
  for at, rung in @rungs {
    for (kind, bid, without) in [
      (Kind.call, rung.call_bid, Listed.only_put),
      (Kind.put, rung.put_bid, Listed.only_call),
    ] {
      if rung.listed != without {
        listed.push(Quote { kind, strike: at + 1, bid, ask: bid + 1 })
      }
    }

    bends.push(Bend { strike: at + 1, lots: rung.lots })
  }

  share = ShareQuote { bid: @share_bid, ask: @share_bid + 1 }
  chain = Chain.from(listed, share: share) else panic("the quotes are valid")
  (Fit { level: @level, left_lots: @left_lots, bends, lot_size: @lot_size }, chain)
}

// Builds every split in full, as the rule is worded.
fn by_trying_all(market: Market, terms: Interest) -> Outcome {
  (target, chain) = market.laid_out()
  var found = List<Ticket>()
  for few in 0..=market.rungs.size {
    lots = List.filled_by(market.rungs.size, at => match market.rungs[at].listed {
      :only_call => 0
      :both if at >= few => 0
      else => Int(market.rungs[at].lots)
    })

    held = assembly.assemble(target, lots, chain, terms, share: chain.share)
    if held.shares is not none { found.push(held) }
  }

  best = found.min_by(it => (it.cost(), it.positions.count(leg => leg.quote.kind == :put)))
  if best is some(held) { :built(held) } else { :blocked(:needs_no_shares) }
}

test "With shares takes the cheapest split that trades shares, and then the fewest puts" (
  market: Market,
  given: Interest,
) {
  terms = each(Interest {}, given)
  (target, chain) = market.laid_out()
  expect recipes.construct(:with_shares, target, chain, terms).outcome
    == by_trying_all(market, terms)
}
