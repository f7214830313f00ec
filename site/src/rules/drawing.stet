// The payoff line that the analyst draws.
import json { Json }
import ./money { Price, divide_rounded }

part proofs/drawing

pub const max_payoff = 10_000_000_00
pub const max_slope = 1_000_000
pub const max_corners = 24

pub type Payoff = Int where -max_payoff <= it <= max_payoff

// The dollars that the payoff gains for each dollar that the price rises.
pub type Slope = Int
  where -max_slope <= it <= max_slope, "A slope is a whole number, of at most 1,000,000 either way."

pub data Corner { price: Price, payoff: Payoff }
pub Corner is Json

pub type Side = left | right

// The line joins its corners, and runs on past the outer ones at the two slopes. A corner at $0
// leaves no room for a left end, so `left_slope` then has no effect.
pub data Drawing { corners: List<Corner>, left_slope: Slope = 0, right_slope: Slope = 0 }
  where 1 <= corners.size <= max_corners and are_in_order(corners)

pub Drawing is Json

// A slope as an exact fraction.
pub data Gradient { rise: Int, run: Int }

pub data Turn { price: Int, payoff: Int, before: Gradient, after: Gradient }

// The spec functions say what line a drawing stands for, in exact fractions, and the claims hold
// the code to them. A stretch is a straight line, given by one of its points and its slope.
pub spec data Stretch { price: Int, payoff: Int, rise: Int, run: Int }

// The straight line that the drawing follows from this price to the next cent.
pub spec fn stretch_at(drawn: Drawing, price: Int) -> Stretch {
  claim result.run > 0

  corners = drawn.corners
  passed = corners.count(corner => corner.price <= price)
  from = corners[max(passed - 1, 0)]
  (rise, run) = if passed == 0 {
    (Int(drawn.left_slope), 1)
  } else if passed == corners.size {
    (Int(drawn.right_slope), 1)
  } else {
    (corners[passed].payoff - from.payoff, corners[passed].price - from.price)
  }

  Stretch { price: from.price, payoff: from.payoff, rise, run }
}

// How far a point is above a stretch, times the stretch's run.
pub spec fn excess(stretch: Stretch, price: Int, amount: Int) -> Int {
  (amount - stretch.payoff) * stretch.run - stretch.rise * (price - stretch.price)
}

pub spec fn passes_through(drawn: Drawing, price: Int, amount: Int) -> Bool {
  excess(stretch_at(drawn, price), price, amount) == 0
}

// The point is no more than `gap` and half a cent from the stretch.
pub spec fn is_within(stretch: Stretch, price: Int, amount: Int, gap: Int) -> Bool {
  2 * excess(stretch, price, amount).abs() <= (2 * gap + 1) * stretch.run
}

pub spec fn are_parallel(first: Stretch, second: Stretch) -> Bool {
  first.rise * second.run == second.rise * first.run
}

// This looks at the line alone, and not at where its corners are.
pub spec fn turns_at(drawn: Drawing, price: Int) -> Bool {
  price > 0 and not are_parallel(stretch_at(drawn, price - 1), stretch_at(drawn, price))
}

pub spec fn are_turns_of(turns: [Turn], drawn: Drawing) -> Bool {
  (every turn in turns {
    turns_at(drawn, turn.price) and passes_through(drawn, turn.price, turn.payoff)
  })
    and (every price: Int {
      if turns_at(drawn, price) {
        any turn in turns { turn.price == price }
      }
    })
    and every later in 0..turns.size {
      every earlier in 0..later { turns[earlier].price < turns[later].price }
    }
}

pub spec fn end_stretch(drawn: Drawing, side: Side) -> Stretch {
  stretch_at(drawn, if side == :left { 0 } else { money.max_price })
}

pub fn are_in_order(corners: [Corner]) -> Bool {
  for at in 1..corners.size {
    if corners[at - 1].price >= corners[at].price { return false }
  }

  true
}

// Returns the closest corner that's within the limits.
pub fn Corner.near(price: Int, payoff: Int) -> Corner {
  Corner { price: price.clamp(0, money.max_price), payoff: payoff.clamp(-max_payoff, max_payoff) }
}

// Makes a drawing from corners in order of price. Of several at one price, the first is kept.
pub fn Drawing.through(corners: [Corner], left_slope: Slope, right_slope: Slope) -> Drawing {
  claim if every at in 1..corners.size { corners[at - 1].price < corners[at].price } {
    result.corners == corners
  }

  claim result.left_slope == left_slope and result.right_slope == right_slope

  var kept = List<Corner>()
  for corner in corners {
    if kept.last()?.price != corner.price { kept.push(corner) }
  }

  Drawing { corners: kept, left_slope, right_slope }
}

pub fn Drawing.outer_corner(self, side: Side) -> Corner {
  @corners[if side == :left { 0 } else { @corners.size - 1 }]
}

pub fn Drawing.slope(self, side: Side) -> Slope {
  if side == :left { @left_slope } else { @right_slope }
}

// Segment 0 is the one that the line starts on, and each later one begins at a corner.
pub fn Drawing.gradient(self, segment: Size) -> Gradient {
  if segment == 0 and @corners[0].price == 0 { return @gradient(1) }
  if segment == 0 { return Gradient { rise: @left_slope, run: 1 } }
  if segment == @corners.size { return Gradient { rise: @right_slope, run: 1 } }
  (from, to) = (@corners[segment - 1], @corners[segment])
  Gradient { rise: to.payoff - from.payoff, run: to.price - from.price }
}

// The slope that the line starts with at $0, or the one that it ends with.
pub fn Drawing.end_gradient(self, side: Side) -> Gradient {
  claim result.rise == end_stretch(self, side).rise and result.run == end_stretch(self, side).run

  @gradient(if side == :left { 0 } else { @corners.size })
}

// Returns the corners at which the slope changes. The others are only there to be dragged.
pub fn Drawing.turns(self) -> List<Turn> {
  claim are_turns_of(result, self)

  proof corners_ascend(self)
  var found = List<Turn>()
  for at, corner in @corners {
    invariant every done in @corners[..at] {
      if turns_at(self, done.price) {
        any turn in found { turn.price == done.price }
      }
    }

    invariant every turn in found { at > 0 and turn.price <= @corners[at - 1].price }

    proof meets_corner(self, at)
    (before, after) = (@gradient(at), @gradient(at + 1))
    if before.rise * after.run != after.rise * before.run {
      found.push(Turn { price: corner.price, payoff: corner.payoff, before, after })
    }
  }

  prove every price: Int {
    if turns_at(self, price) {
      any corner in @corners { corner.price == price }
    }
  }

  found
}

// The payoff to the nearest cent.
pub fn Drawing.payoff_at(self, price: Int) -> Int {
  claim if price >= 0 { is_within(stretch_at(self, price), price, result, 0) }

  proof passed_corners(self, price)
  segment = @corners.count(corner => corner.price <= price)
  start = @corners[max(segment - 1, 0)]
  gradient = @gradient(segment)
  start.payoff + divide_rounded(gradient.rise * (price - start.price), gradient.run)
}

// Returns the closest price that a corner can move to. It stops a cent short of its neighbors.
pub fn Drawing.between_neighbors(self, at: Size, price: Int) -> Price {
  lowest = if at == 0 { 0 } else { @corners[at - 1].price + 1 }
  highest = if @corners.get(at + 1) is some(next) { next.price - 1 } else { money.max_price }
  price.clamp(lowest, highest)
}

pub fn Drawing.with_corner_moved(self, at: Size, to: Corner) -> Drawing {
  var corners = @corners
  corners[at] = Corner { ..to, price: @between_neighbors(at, to.price) }
  Drawing { ..self, corners }
}

pub fn Drawing.runs_through(self, corner: Corner) -> Bool {
  claim result == passes_through(self, corner.price, corner.payoff)

  proof passed_corners(self, corner.price)
  segment = @corners.count(other => other.price <= corner.price)
  start = @corners[max(segment - 1, 0)]
  Gradient { rise, run } = @gradient(segment)
  (corner.payoff - start.payoff) * run == rise * (corner.price - start.price)
}

// Puts a corner exactly on the line, and returns its place too. Returns none if there's no room
// for it, or if the line pays whole cents nowhere on that segment, or pays more than a corner can.
pub fn Drawing.with_corner_added(self, price: Int) -> (Drawing, Size)? {
  claim if result is some((added, at)) {
    corner = added.corners[at]
    passes_through(self, corner.price, corner.payoff)
      and added.corners == @corners[..at] + [corner] + @corners[at..]
      and added.left_slope == @left_slope
      and added.right_slope == @right_slope
  }

  (added, at) = try @with_corner_near(price)
  if @runs_through(added.corners[at]) { (added, at) } else { none }
}

// Leaves out any that there's no room for.
pub fn Drawing.with_corners_added(self, prices: [Int]) -> Drawing {
  var drawn = self
  for price in prices {
    if drawn.with_corner_added(price) is some((added, _)) { drawn = added }
  }

  drawn
}

// Puts a corner as close to the line as it can go, which may bend the line. That's for a drag.
pub fn Drawing.with_corner_near(self, price: Int) -> (Drawing, Size)? {
  if Price.of(price) is none or @corners.size == max_corners { return none }
  if @corners.any(corner => corner.price == price) { return none }
  at = @corners.count(corner => corner.price < price)
  exact = @exact_price_near(price, at)
  var corners = @corners
  corners.insert(at, Corner.near(exact, @payoff_at(exact)))
  (Drawing { ..self, corners }, at)
}

// To round a new corner's payoff would make it a turn. So this returns the closest price inside the
// segment at which the line pays whole cents, or the same price if there's none.
fn Drawing.exact_price_near(self, price: Int, segment: Size) -> Int {
  Gradient { rise, run } = @gradient(segment)
  parts = rise.gcd(run)
  if parts == 1 { return price }
  (from, step) = (@corners[segment - 1].price, run / parts)
  from + step * divide_rounded(price - from, step).clamp(1, parts - 1)
}

// The last corner stays, since it holds the line in place.
pub fn Drawing.without_corner(self, at: Size) -> Drawing {
  var corners = @corners
  if corners.size > 1 { _ = corners.remove(at) }
  Drawing { ..self, corners }
}

pub fn Drawing.with_slope(self, side: Side, slope: Int) -> Drawing {
  allowed = slope.clamp(-max_slope, max_slope)
  match side {
    :left => Drawing { ..self, left_slope: allowed }
    :right => Drawing { ..self, right_slope: allowed }
  }
}
