// Everything that the analyst has entered. The rest of the page is worked out from this.
import json { Json }
import ./drawing { Corner, Drawing, Payoff, turns_at }
import ./fit { Fit, Method, pays_exactly }
import ./interest { Interest }
import ./money
import ./moving { Move }
import ./quotes { Chain, has_both, has_strike }
import ./recipes { Construction, Recipe, has_a_way }
import ./sample
import ./ticket { LotSize, Ticket }

// With no way `picked`, the cheapest is used.
pub data Work {
  drawn: Drawing,
  chain: Chain,
  lot_size: LotSize = 100,
  method: Method = :each_corner,
  picked: Recipe? = none,
  interest: Interest = Interest {},
}

pub Work is Json

// The first line needs rounding and has an uncovered end, so that it shows what the page is for.
pub fn first() -> Work {
  corners: List<Corner> = [
    Corner { price: 90_00, payoff: 0 },
    Corner { price: 100_00, payoff: 1_700_00 },
    Corner { price: 110_00, payoff: 1_700_00 },
  ]
  Work { drawn: Drawing { corners, right_slope: -100 }, chain: sample.chain() }
}

// The line as it's rounded, and each way to build that.
pub data Solution { fitted: Fit, ways: List<Construction> }

pub fn Work.solved(self) -> Solution {
  claim result.fitted == fit.of(@drawn, @chain, @lot_size, @method)
  claim result.ways == recipes.ways_to_build(result.fitted, @chain, @interest)

  // If any positions can pay the line just as it's drawn, then a way is found, and each way does.
  claim if any held: Ticket { pays_exactly(held, @drawn, @chain, @lot_size) } {
    has_a_way(result.ways) and every way in result.ways {
      if way.outcome is :built(held) { pays_exactly(held, @drawn, @chain, @lot_size) }
    }
  }

  fitted = fit.of(@drawn, @chain, @lot_size, @method)
  Solution { fitted, ways: recipes.ways_to_build(fitted, @chain, @interest) }
}

pub spec fn is_landmark(work: Work, price: Int) -> Bool {
  has_strike(work.chain, price) or turns_at(work.drawn, price)
}

pub spec fn are_landmarks_of(prices: [Int], work: Work) -> Bool {
  not prices.is_empty()
    and (every price in prices { is_landmark(work, price) and 0 < price <= money.max_price })
    and (every price: Int {
      if is_landmark(work, price) { prices.has(price) }
    })
    and every later in 0..prices.size {
      every earlier in 0..later { prices[earlier] <= prices[later] }
    }
}

// Returns the strikes and the turns' prices in order. No line bends anywhere else.
pub fn Work.landmarks(self) -> List<Int> {
  claim are_landmarks_of(result, self)

  (@chain.strikes() + @drawn.turns().map(turn => turn.price)).sorted()
}

// If the new strikes leave every turn behind, the line moves to them and keeps its slopes.
pub fn Work.with_chain(self, chain: Chain) -> Work {
  move = Move { from: strike_range(@chain), to: strike_range(chain), today: @chain.at_the_money() }
  Work { ..self, chain, drawn: move.carry(@drawn) else @drawn }
}

// Makes the line flat from the highest strike on, which covers every sold call and shorted share.
// If that can't be built, it tries the highest strike that has a call, and failing that returns
// none.
pub fn Work.with_loss_capped(self) -> Work? {
  // It never gives a line that can't be built, and it changes nothing but the line.
  claim if result is some(capped) {
    has_a_way(capped.solved().ways) and capped == Work { ..self, drawn: capped.drawn }
  }

  claim every strike: Int {
    if has_both(@chain, strike) { result is not none }
  }

  claim if @chain.share is not none { result is not none }

  usual = @flat_from(strike_range(@chain).1)
  if usual.can_be_built() { return usual }

  highest_call = try @chain.quotes.filter(it => it.kind == :call).map(it => it.strike).max()
  earlier = @flat_from(highest_call)
  if earlier.can_be_built() { earlier } else { none }
}

fn Work.can_be_built(self) -> Bool { recipes.cheapest(@solved().ways) is not none }

// It's flat from the last turn instead, if that's further out or there's no room for another.
fn Work.flat_from(self, strike: Int) -> Work {
  turns = @drawn.turns()

  // A corner at $0 is needed too, since it gives the line the slope that it starts with.
  var needed =
    @drawn.corners.filter(it => it.price == 0 or turns.any(turn => turn.price == it.price))
  has_room = needed.size < drawing.max_corners and needed.all(it => it.price < strike)
  if has_room and Payoff.of(@drawn.payoff_at(strike)) is some(payoff) {
    needed.push(Corner { price: strike, payoff })
  }

  corners = if needed.is_empty() { @drawn.corners } else { needed }
  flat = Drawing { ..@drawn, corners, right_slope: 0 }
  Work { ..self, drawn: flat.with_corners_added(@drawn.corners.map(it => Int(it.price))) }
}

fn strike_range(chain: Chain) -> (Int, Int) {
  strikes = chain.strikes()
  (strikes[0], strikes[strikes.size - 1])
}
