// Generated strikes with their quotes and their bends, for trying every way to build a line.
import ./fit { Bend }
import ./helpers { SmallLots }
import ./quotes { Chain, Kind, Quote, ShareQuote }

pub type Listed = only_call | only_put | both
pub data Market { bid: u8, spread: u8 }

// One strike. The line bends there by `lots`.
pub data Rung { lots: SmallLots, listed: Listed, call: Market, put: Market }

fn Market.quote(self, kind: Kind, strike: Int) -> Quote {
  Quote { kind, strike, bid: @bid, ask: max(Int(@bid) + @spread, 1) }
}

// The strikes start at `lowest`, and are `step` cents apart.
pub fn ladder(
  rungs: [Rung],
  lowest: Int,
  step: Int,
  share: ShareQuote? = none,
) -> (List<Bend>, Chain) {
  var bends = List<Bend>(), listed = List<Quote>()
  for at, rung in rungs {
    strike = lowest + step * at
    bends.push(Bend { strike, lots: rung.lots })
    if rung.listed != :only_put { listed.push(rung.call.quote(:call, strike)) }
    if rung.listed != :only_call { listed.push(rung.put.quote(:put, strike)) }
  }

  (bends, Chain.from(listed, share: share) else panic("the quotes are valid"))
}
