import ../rules/helpers { SmallDrawing, line, small_drawing }

fn dragged_to(handle: Handle, price: Int, amount: Int) -> Drawing {
  shown = frame.for_payoff(work.first(), none)
  handle.dragged(Point { price, amount }, work.first(), shown, Pull { price: 70, amount: 60_00 })
}

test "a corner is pulled onto a strike and a whole lot's slope when it's close" {
  expect dragged_to(:corner(1), 104_40, 1_447_00).corners[1] == Corner.near(105_00, 1_500_00)
}

test "a corner that's far from a strike and a whole lot's slope lands on round numbers" {
  expect dragged_to(:corner(1), 102_90, 741_13).corners[1] == Corner.near(103_00, 750_00)
}

test "a corner stays on the chart, and short of its neighbor" {
  expect dragged_to(:corner(0), -500_00, 0).corners[0].price == 71_00
  expect dragged_to(:corner(0), 100_00, 0).corners[0].price == 99_99
}

test "a corner at $0 or at a strike keeps its price if the pointer stays close to it" (
  small: SmallDrawing,
  amount: i32,
) {
  bent = small_drawing(small)
  drawn = each(bent, Drawing { ..bent, corners: [Corner.near(0, 777_00)] + bent.corners })
  entered = Work { ..work.first(), drawn }
  shown = frame.for_payoff(entered, none)
  pull = Pull { price: 1_50, amount: 60_00 }
  aside = each(-pull.price, 0, pull.price)
  for at, corner in drawn.corners {
    if corner.price > 0 and not entered.chain.strikes().has(corner.price) { continue }
    to = Point { price: corner.price + aside, amount }
    expect Handle.corner(at).dragged(to, entered, shown, pull).corners[at].price == corner.price
  }
}

test "an end turns about its corner" {
  expect dragged_to(:end(:right), 0, 1_650_00).right_slope == 0
  expect dragged_to(:end(:left), 0, 950_00).left_slope == -50
}

test "the up arrow raises either end by a lot" {
  shown = frame.for_payoff(work.first(), none)
  expect Handle.end(:left).nudged(0, 1, work.first(), shown).left_slope == -100
  expect Handle.end(:right).nudged(0, 1, work.first(), shown).right_slope == 0
}

test "a corner at a price of zero leaves no left end to hold" {
  at_zero = Work { ..work.first(), drawn: line(0, [(0, 0)], 100) }
  expect all(at_zero.drawn, frame.for_payoff(at_zero, none)) == [:corner(0), :end(:right)]
}
