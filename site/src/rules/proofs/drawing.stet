// Facts about the line that a drawing stands for.
part of drawing

spec fn passed(drawn: Drawing, price: Int) -> Int {
  drawn.corners.count(corner => corner.price <= price)
}

proof fn corners_ascend(drawn: Drawing) {
  claim every later in 0..drawn.corners.size {
    every earlier in 0..later { drawn.corners[earlier].price < drawn.corners[later].price }
  }
}

proof fn passed_corners(drawn: Drawing, price: Int) {
  claim every at, corner in drawn.corners { (corner.price <= price) == (at < passed(drawn, price)) }

  passed_come_first(drawn.corners, price)
}

proof fn passed_come_first(corners: [Corner], price: Int) {
  require every later in 0..corners.size {
    every earlier in 0..later { corners[earlier].price < corners[later].price }
  }

  claim every at, corner in corners {
    (corner.price <= price) == (at < corners.count(it => it.price <= price))
  }

  if corners.size > 0 { passed_come_first(corners[..corners.size - 1], price) }
}

// The line goes through each corner, where one segment ends and the next begins.
pub proof fn meets_corner(drawn: Drawing, at: Int) {
  require 0 <= at < drawn.corners.size

  spec corner = drawn.corners[at]
  claim passes_through(drawn, corner.price, corner.payoff)
  claim passed(drawn, corner.price - 1) == at and passed(drawn, corner.price) == at + 1

  corners_ascend(drawn)
}

pub proof fn gaps_add_up(stretch: Stretch, price: Int, rounded: Int, amount: Int, gap: Int) {
  require stretch.run > 0
    and is_within(stretch, price, rounded, 0)
    and (amount - rounded).abs() <= gap
  claim is_within(stretch, price, amount, gap)
}

pub proof fn keeps_its_slope(drawn: Drawing, from: Int, to: Int) {
  require 0 <= from <= to
  require every price in from + 1..=to { not turns_at(drawn, price) }
  claim are_parallel(stretch_at(drawn, from), stretch_at(drawn, to))
  decreases to - from

  if from < to { keeps_its_slope(drawn, from, to - 1) }
}

// The stretch that leads up to a price is as high there as the one that leaves it.
pub proof fn has_no_jump(drawn: Drawing, price: Int, amount: Int) {
  spec (before, after) = (stretch_at(drawn, price - 1), stretch_at(drawn, price))
  claim excess(before, price, amount) * after.run == excess(after, price, amount) * before.run

  if before != after {
    if drawn.corners.find_where(corner => corner.price == price) is some(at) {
      meets_corner(drawn, at)
      prove excess(before, price, amount) == (amount - drawn.corners[at].payoff) * before.run
    }
  }
}

// With no turn between them, the stretch at one price carries on to the drawing's height at
// another.
pub proof fn is_straight(drawn: Drawing, from: Int, to: Int, amount: Int) {
  require 0 <= from <= to and every price in from + 1..to { not turns_at(drawn, price) }

  spec (first, last) = (stretch_at(drawn, from), stretch_at(drawn, to))
  claim excess(first, to, amount) * last.run == excess(last, to, amount) * first.run

  decreases to - from

  if from < to {
    is_straight(drawn, from, to - 1, amount)
    keeps_its_slope(drawn, from, to - 1)
    has_no_jump(drawn, to, amount)
  }
}
