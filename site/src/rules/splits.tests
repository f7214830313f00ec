import ./helpers { SmallLots, SmallPrice }
import ./ladders { Market, Rung, ladder }
import ./recipes { Outcome }

data Trade {
  rungs: [Rung; 4],
  left_lots: SmallLots,
  level: i8,
  share_bid: SmallPrice,
  lot_size: Few,
}

type Few = Int where 1 <= it <= 3

// The numbers are tiny, so that splits often cost the same.
fn tiny(market: Market) -> Market { Market { bid: market.bid % 4, spread: 1 } }

fn Trade.laid_out(self) -> (Fit, Chain) {
  rungs = @rungs.map(rung => Rung { ..rung, call: tiny(rung.call), put: tiny(rung.put) })
  share = ShareQuote { bid: @share_bid, ask: @share_bid + 1 }
  (bends, chain) = ladder(rungs, 1, 1, share: share)
  (Fit { level: @level, left_lots: @left_lots, bends, lot_size: @lot_size }, chain)
}

// Builds every split in full, as the rule is worded.
fn by_trying_all(trade: Trade, terms: Interest) -> Outcome {
  (target, chain) = trade.laid_out()
  var found = List<Ticket>()
  for few in 0..=trade.rungs.size {
    lots = List.filled_by(trade.rungs.size, at => match trade.rungs[at].listed {
      :only_call => 0
      :both if at >= few => 0
      else => Int(trade.rungs[at].lots)
    })

    held = assembly.assemble(target, lots, chain, terms, share: chain.share)
    if held.shares is not none { found.push(held) }
  }

  best = found.min_by(it => (it.cost(), it.positions.count(leg => leg.quote.kind == :put)))
  if best is some(held) { :built(held) } else { :blocked(:needs_no_shares) }
}

test "With shares takes the cheapest split that trades shares, and then the fewest puts" (
  trade: Trade,
  given: Interest,
) {
  terms = each(Interest {}, given)
  (target, chain) = trade.laid_out()
  expect recipes.construct(:with_shares, target, chain, terms).outcome
    == by_trying_all(trade, terms)
}
