// Finds the cheapest mix of calls and puts, among those that trade the fewest lots.
//
// A bend can be shared between its call and its put without trading anything extra, and each lot
// that moves from one to the other changes the cost by the same amount. So it's enough to move lots
// where that's cheapest first.
import ./assembly { can_share_all }
import ./fit { Bend, Fit }
import ./interest { Interest, parts_in_one }
import ./quotes { Chain, Kind, has_both, has_strike }
import ./ticket { trade_price }

pub fn puts(fit: Fit, chain: Chain, interest: Interest) -> List<Int> {
  claim if every bend in fit.bends { has_strike(chain, bend.strike) } {
    can_share_all(fit.bends, result, chain)
  }

  claim if any bend in fit.bends { has_both(chain, bend.strike) } { result.sum() == -fit.left_lots }

  ranges = fit.bends.map(bend => free_range(bend, chain))
  var chosen = ranges.map(range => range.0)
  var missing = -fit.left_lots - chosen.sum()
  for at in cheapest_first(fit.bends, chosen, 1, chain, interest) {
    moved = missing.clamp(0, ranges[at].1 - chosen[at])
    chosen[at] += moved
    missing -= moved
  }

  // Each lot that's still missing takes an extra put and an extra call.
  direction = if missing < 0 { -1 } else { 1 }
  if cheapest_first(fit.bends, chosen, direction, chain, interest).first() is some(at) {
    chosen[at] += missing
  }

  chosen
}

// The least and the most puts that a bend can have, with no extra lots and nothing unlisted.
fn free_range(bend: Bend, chain: Chain) -> (Int, Int) {
  if chain.find(:put, bend.strike) is none { return (0, 0) }
  if chain.find(:call, bend.strike) is none { return (bend.lots, bend.lots) }
  (min(bend.lots, 0), max(bend.lots, 0))
}

// Orders the bends that have both a call and a put by what it costs to add `step` to their puts.
fn cheapest_first(
  bends: [Bend],
  chosen: [Int],
  step: Int,
  chain: Chain,
  interest: Interest,
) -> List<Int> {
  claim every at in result { 0 <= at < bends.size and has_both(chain, bends[at].strike) }
  claim if any bend in bends { has_both(chain, bend.strike) } { not result.is_empty() }

  var ranked = List<((Int, Int), Int)>()
  for at, bend in bends {
    invariant every it in ranked { 0 <= it.1 < at and has_both(chain, bends[it.1].strike) }
    invariant if any done in bends[..at] { has_both(chain, done.strike) } { not ranked.is_empty() }

    before = premiums(bend, chosen[at], chain) else continue
    after = premiums(bend, chosen[at] + step, chain) else continue

    // A put that's bought saves its strike in cash at expiry.
    ranked.push((rank(after - before, -step * bend.strike, interest), at))
  }

  ranked.sorted().map(it => it.1)
}

// Sorts as the exact cost today does, since it's that times the growth. With interest, a tie goes
// to the lower cash, since a half cent is rounded down for a loan and up for cash that's set aside.
fn rank(paid_today: Int, cash: Int, interest: Interest) -> (Int, Int) {
  (
    paid_today * interest.growth_in_parts() + cash * parts_in_one,
    if interest.rate > 0 { cash } else { 0 },
  )
}

// What the options at a bend cost for each share.
fn premiums(bend: Bend, put_lots: Int, chain: Chain) -> Int? {
  put_premium = try premium(:put, bend.strike, put_lots, chain)
  call_premium = try premium(:call, bend.strike, bend.lots - put_lots, chain)
  put_premium + call_premium
}

fn premium(kind: Kind, strike: Int, lots: Int, chain: Chain) -> Int? {
  quote = try chain.find(kind, strike)
  lots * trade_price(lots, quote.bid, quote.ask)
}
