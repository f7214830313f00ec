// Well-known payoffs to start from.
import ./drawing { Corner, Drawing }
import ./quotes { Chain, has_strike }
import ./ticket { LotSize }

pub table Shape  | title: Str {
  call           | "Call"
  put            | "Put"
  bull_spread    | "Bull spread"
  straddle       | "Straddle"
  butterfly      | "Butterfly"
  condor         | "Condor"
  risk_reversal  | "Risk reversal"
  short_strangle | "Short strangle"
}

// Where the corners are, in steps from today's price, and the slopes around them in lots.
table outline(shape: Shape) -> (List<Int>, List<Int>) {
  :call           => ([0], [0, 1])
  :put            => ([0], [-1, 0])
  :bull_spread    => ([-2, 2], [0, 1, 0])
  :straddle       => ([0], [-1, 1])
  :butterfly      => ([-2, 0, 2], [0, 1, -1, 0])
  :condor         => ([-3, -1, 1, 3], [0, 1, 0, -1, 0])
  :risk_reversal  => ([-2, 2], [1, 0, 1])
  :short_strangle => ([-2, 2], [1, 0, -1])
}

// Some strikes would give this shape wings of equal width, with each corner on its own.
spec fn allows_equal_wings(chain: Chain, shape: Shape) -> Bool {
  any left: Int {
    any right: Int {
      any width: Int {
        ((shape == :butterfly and left == right) or (shape == :condor and left < right))
          and width > 0
          and has_strike(chain, left - width)
          and has_strike(chain, left)
          and has_strike(chain, right)
          and has_strike(chain, right + width)
      }
    }
  }
}

spec fn has_equal_wings(drawn: Drawing, chain: Chain) -> Bool {
  (corners, last) = (drawn.corners, drawn.corners.size - 1)
  last >= 2
    and (every corner in corners { has_strike(chain, corner.price) })
    and corners[1].price - corners[0].price == corners[last].price - corners[last - 1].price
    and corners[1].payoff == corners[last - 1].payoff
    and corners[1].payoff > 0
}

spec fn pays_nothing_at_the_ends(drawn: Drawing) -> Bool {
  (first, last) = (drawn.corners[0], drawn.corners[drawn.corners.size - 1])
  first.payoff == 0 and last.payoff == 0 and drawn.left_slope == 0 and drawn.right_slope == 0
}

// The corners go on listed strikes, if there are enough to give each its own.
pub fn Shape.drawn_on(self, chain: Chain, lot_size: LotSize) -> Drawing {
  claim if allows_equal_wings(chain, self) {
    has_equal_wings(result, chain) and result.corners.size == if self == :condor { 4 } else { 3 }
  }

  claim if allows_equal_wings(chain, self) { pays_nothing_at_the_ends(result) }

  (offsets, slopes) = outline(self)
  (strikes, middle) = (chain.strikes(), chain.at_the_money())
  span = if strikes.size > 1 { strikes[strikes.size - 1] - strikes[0] } else { middle / 10 }
  step = max(span / (2 * Int(strikes.size) - 2).clamp(2, 10), 1)
  wanted = offsets.map(offset => middle + offset * step)
  listed = wanted.map(price => chain.nearest_strike(price))
  prices = if Set.of(listed).size == listed.size { listed } else { wanted }

  var corners = List<Corner>(), payoff = 0
  for at, price in prices {
    if at > 0 { payoff += slopes[at] * lot_size * (price - prices[at - 1]) }
    corners.push(Corner.near(price, payoff))
  }

  Drawing.through(corners, slopes[0] * lot_size, slopes[slopes.size - 1] * lot_size)
}
