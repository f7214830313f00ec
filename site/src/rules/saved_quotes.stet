// Quotes as the browser keeps them. Old saves may have options with a bid and an ask of $0.
import json { Json }
import ./money { Price }
import ./quotes { Chain, Kind, Quote, ShareQuote }
import ./sample

pub data SavedQuote { kind: Kind, strike: Price, bid: Price, ask: Price }
  where strike > 0 and bid <= ask

pub SavedQuote is Json

pub data SavedChain { quotes: List<SavedQuote>, share: ShareQuote? = none }
  where not quotes.is_empty()

pub SavedChain is Json

pub fn SavedChain.from(chain: Chain) -> SavedChain {
  SavedChain {
    quotes: chain.quotes.map(it => SavedQuote {
      kind: it.kind,
      strike: it.strike,
      bid: it.bid,
      ask: it.ask,
    }),
    share: chain.share,
  }
}

// Leaves out the options that have no market. If that's all of them, the sample takes their place.
pub fn SavedChain.opened(self) -> Chain? {
  listed = @quotes
    .filter(it => it.ask > 0)
    .map(it => Quote { kind: it.kind, strike: it.strike, bid: it.bid, ask: it.ask })
  if listed.is_empty() { sample.chain() } else { Chain.from(listed, share: @share) }
}
