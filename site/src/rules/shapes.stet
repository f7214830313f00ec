// Well-known payoffs to start from.
import ./drawing { Corner, Drawing, max_payoff }
import ./money
import ./quotes { Chain, has_strike }
import ./ticket { LotSize }
import ./wings { Wings, are_listed }

pub table Shape  | title: Str {
  call           | "Call"
  put            | "Put"
  bull_spread    | "Bull spread"
  straddle       | "Straddle"
  butterfly      | "Butterfly"
  condor         | "Condor"
  risk_reversal  | "Risk reversal"
  short_strangle | "Short strangle"
}

// Where the corners are, in steps from today's price, and the slopes around them in lots.
table outline(shape: Shape) -> (List<Int>, List<Int>) {
  :call           => ([0], [0, 1])
  :put            => ([0], [-1, 0])
  :bull_spread    => ([-2, 2], [0, 1, 0])
  :straddle       => ([0], [-1, 1])
  :butterfly      => ([-2, 0, 2], [0, 1, -1, 0])
  :condor         => ([-3, -1, 1, 3], [0, 1, 0, -1, 0])
  :risk_reversal  => ([-2, 2], [1, 0, 1])
  :short_strangle => ([-2, 2], [1, 0, -1])
}

// Some strikes would give this shape wings of equal width, with each corner on its own.
spec fn allows_equal_wings(chain: Chain, shape: Shape) -> Bool {
  any even: Wings {
    are_listed(even, chain) and match shape {
      :butterfly => even.left == even.right
      :condor => even.left < even.right
      else => false
    }
  }
}

spec fn has_equal_wings(drawn: Drawing, chain: Chain) -> Bool {
  (corners, last) = (drawn.corners, drawn.corners.size - 1)
  last >= 2
    and (every corner in corners { has_strike(chain, corner.price) })
    and corners[1].price - corners[0].price == corners[last].price - corners[last - 1].price
    and corners[1].payoff == corners[last - 1].payoff
    and corners[1].payoff > 0
}

spec fn pays_nothing_at_the_ends(drawn: Drawing) -> Bool {
  (first, last) = (drawn.corners[0], drawn.corners[drawn.corners.size - 1])
  first.payoff == 0 and last.payoff == 0 and drawn.left_slope == 0 and drawn.right_slope == 0
}

// A butterfly or a condor moves to the closest strikes that give it equal wings, if any do.
pub fn Shape.drawn_on(self, chain: Chain, lot_size: LotSize) -> Drawing {
  claim if allows_equal_wings(chain, self) {
    has_equal_wings(result, chain) and result.corners.size == if self == :condor { 4 } else { 3 }
  }

  claim if allows_equal_wings(chain, self) { pays_nothing_at_the_ends(result) }

  (offsets, slopes) = outline(self)
  usual = placed(offsets, chain)
  prices = match self {
    :butterfly => wings.for_butterfly(usual, chain) else usual
    :condor => wings.for_condor(usual, chain) else usual
    else => usual
  }

  corners = corners_at(prices, slopes, lot_size)

  // The right wing comes down as far as the left one went up, and no corner leaves its strike.
  prove if allows_equal_wings(chain, self) { wings.are_even(prices, chain) }
  prove if allows_equal_wings(chain, self) {
    width = prices[1] - prices[0]
    height(prices, slopes, lot_size, 0) == 0
      and height(prices, slopes, lot_size, 1) == lot_size * width
      and height(prices, slopes, lot_size, prices.size - 2) == lot_size * width
      and height(prices, slopes, lot_size, prices.size - 1) == 0
  }

  prove if allows_equal_wings(chain, self) {
    every at, corner in corners { corner.price == prices[at] }
  }

  Drawing.through(corners, slopes[0] * lot_size, slopes[slopes.size - 1] * lot_size)
}

// What a line with these slopes pays at one of the prices, if it pays nothing at the first.
spec fn height(prices: [Int], slopes: [Int], lot_size: Int, at: Int) -> Int {
  if not 0 < at < min(prices.size, slopes.size) { return 0 }
  height(prices, slopes, lot_size, at - 1) + slopes[at] * lot_size * (prices[at] - prices[at - 1])
}

fn corners_at(prices: [Int], slopes: [Int], lot_size: LotSize) -> List<Corner> {
  claim result.size == prices.size
  claim every at, corner in result {
    corner.price == prices[at].clamp(0, money.max_price)
      and corner.payoff == height(prices, slopes, lot_size, at).clamp(-max_payoff, max_payoff)
  }

  var corners = List<Corner>(), payoff = 0
  for at, price in prices {
    invariant payoff == height(prices, slopes, lot_size, at - 1)

    if at > 0 { payoff += slopes[at] * lot_size * (price - prices[at - 1]) }
    corners.push(Corner.near(price, payoff))
  }

  corners
}

// The corners go on listed strikes, if there are enough to give each its own.
fn placed(offsets: [Int], chain: Chain) -> List<Int> {
  (strikes, middle) = (chain.strikes(), chain.at_the_money())
  span = if strikes.size > 1 { strikes[strikes.size - 1] - strikes[0] } else { middle / 10 }
  step = max(span / (2 * Int(strikes.size) - 2).clamp(2, 10), 1)
  wanted = offsets.map(offset => middle + offset * step)
  listed = wanted.map(price => chain.nearest_strike(price))
  if Set.of(listed).size == listed.size { listed } else { wanted }
}
