// Finds listed strikes that give a butterfly or a condor wings of equal width.
import ./quotes { Chain, has_strike }

// `left` and `right` are the inner corners, which in a butterfly are one and the same.
pub data Wings { left: Int, right: Int, width: Int }

// Each wing runs from one listed strike to another.
pub spec fn are_listed(wings: Wings, chain: Chain) -> Bool {
  Wings { left, right, width } = wings
  width > 0
    and has_strike(chain, left - width)
    and has_strike(chain, left)
    and has_strike(chain, right)
    and has_strike(chain, right + width)
}

// These are listed strikes in order, and the first two are as far apart as the last two.
pub spec fn are_even(prices: [Int], chain: Chain) -> Bool {
  last = prices.size - 1
  last >= 2
    and (every price in prices { has_strike(chain, price) })
    and (every at in 0..last { prices[at] < prices[at + 1] })
    and prices[1] - prices[0] == prices[last] - prices[last - 1]
}

// Returns the three strikes that are closest to the wanted prices, or none if no three will do.
pub fn for_butterfly(wanted: [Int], chain: Chain) -> List<Int>? {
  claim if result is some(prices) { prices.size == 3 and are_even(prices, chain) }
  claim every even: Wings {
    if are_listed(even, chain) and even.left == even.right { result is not none }
  }

  strikes = chain.strikes()
  listed = Set.of(strikes)
  var best: Wings? = none
  for at, body in strikes {
    invariant best is not none or every middle in 0..at {
      every end in middle + 1..strikes.size { not listed.has(2 * strikes[middle] - strikes[end]) }
    }

    spec was_found = best is not none
    for next in at + 1..strikes.size {
      invariant best is not none
        or (not was_found and every end in at + 1..next { not listed.has(2 * body - strikes[end]) })

      width = strikes[next] - body
      if listed.has(body - width) {
        best = closer(Wings { left: body, right: body, width }, best, wanted)
      }
    }
  }

  Wings { left, width, .. } = try best
  [left - width, left, left + width]
}

// Returns the four strikes that are closest to the wanted prices, or none if no four will do.
pub fn for_condor(wanted: [Int], chain: Chain) -> List<Int>? {
  claim if result is some(prices) { prices.size == 4 and are_even(prices, chain) }
  claim every even: Wings {
    if are_listed(even, chain) and even.left < even.right { result is not none }
  }

  strikes = chain.strikes()
  var best: Wings? = none

  // For each width, this has the inner corner of the closest left wing among the strikes that have
  // been passed. So pairs of strikes are tried, where threes would be too slow on a long table.
  var lefts = Map<Int, Int>()
  for at, inner in strikes {
    invariant every width, left in lefts {
      width > 0
        and has_strike(chain, left)
        and has_strike(chain, left - width)
        and at > 0
        and left <= strikes[at - 1]
    }

    invariant every left in strikes[..at] {
      every low in strikes {
        if low < left { lefts.has(left - low) }
      }
    }

    invariant every even: Wings {
      if are_listed(even, chain) and even.left < even.right and strikes[..at].has(even.right) {
        best is not none
      }
    }

    best = with_right_wings(inner, strikes[at + 1..], lefts, best, wanted)
    add_left_wings(edit lefts, inner, strikes[..at], wanted)
  }

  Wings { left, right, width } = try best
  [left - width, left, right, right + width]
}

// Pairs each wing that starts at `right` with the left wing of its width. Returns the closest yet.
fn with_right_wings(
  right: Int,
  highs: [Int],
  lefts: Map<Int, Int>,
  so_far: Wings?,
  wanted: [Int],
) -> Wings? {
  claim (result is not none)
    == (so_far is not none or any high in highs { lefts.has(high - right) })
  claim result == so_far
    or (result is some(found)
      and found.right == right
      and highs.has(right + found.width)
      and lefts.get(found.width) == found.left)

  var best = so_far
  for high in highs {
    width = high - right
    if lefts.get(width) is some(left) { best = closer(Wings { left, right, width }, best, wanted) }
  }

  best
}

fn add_left_wings(edit lefts: Map<Int, Int>, inner: Int, lows: [Int], wanted: [Int]) {
  claim every width, _ in old lefts { lefts.has(width) }
  claim every low in lows { lefts.has(inner - low) }
  claim every width, left in lefts {
    (old lefts).get(width) == left or (left == inner and lows.has(inner - width))
  }

  for low in lows {
    width = inner - low

    // Whichever right wing they're later joined to, the same one of the two is the closer.
    rival = lefts.get(width).map(left => Wings { left, right: inner, width })
    lefts[width] = closer(Wings { left: inner, right: inner, width }, rival, wanted).left
  }
}

fn closer(wings: Wings, rival: Wings?, wanted: [Int]) -> Wings {
  claim result == wings or result == rival

  if rival is some(other) and other.rank(wanted) < wings.rank(wanted) { other } else { wings }
}

// How far the inner corners move, then the outer ones, and then the strikes from the left.
fn Wings.rank(self, wanted: [Int]) -> (Int, Int, Int, Int, Int) {
  last = wanted.size - 1
  inner = (@left - wanted[1]).abs() + (@right - wanted[last - 1]).abs()
  outer = (@left - @width - wanted[0]).abs() + (@right + @width - wanted[last]).abs()
  (inner, outer, @left - @width, @left, @right)
}
