import ./helpers { line }

fn ramp() -> Drawing { line(-50, [(90, 0), (100, 1000)], 200) }

test "the line joins its corners and runs on past them" {
  payoffs = [80_00, 90_00, 92_50, 100_00, 101_00].map(price => ramp().payoff_at(price))
  expect payoffs == [500_00, 0, 250_00, 1_000_00, 1_200_00]
}

test "a corner can't pass its neighbor" {
  expect ramp().with_corner_moved(0, Corner.near(120_00, 7)).corners[0] == Corner.near(99_99, 7)
  expect ramp().with_corner_moved(1, Corner.near(0, 7)).corners[1] == Corner.near(90_01, 7)
}

test "a new corner lies on the line" {
  expect ramp().with_corner_added(95_00) == (line(-50, [(90, 0), (95, 500), (100, 1000)], 200), 1)
  expect ramp().with_corner_added(each(90_00, -1)) is none
}

test "a new corner goes to the closest price at which the line pays whole cents" {
  thirds = line(0, [(85, 0), (115, 1000)], 0)
  (price, exact, payoff) =
    each((85_01, 85_03, 1_00), (95_00, 94_99, 333_00), (114_99, 114_97, 999_00))
  expect thirds.with_corner_added(price).map(it => it.0.corners[1]) == Corner.near(exact, payoff)
}

test "where the line never pays whole cents, only a drag gets a corner, and that's rounded" {
  odd = Drawing { corners: [Corner.near(90_00, 0), Corner.near(99_83, 1_000_00)] }
  expect odd.with_corner_added(95_00) is none
  expect odd.with_corner_near(95_00).map(it => it.0.corners[1]) == Corner.near(95_00, 508_65)
}

test "a new corner never turns, on any line" (drawn: Drawing, price: Price) {
  (added, _) = drawn.with_corner_added(price) else return
  expect added.turns().map(it => it.price) == drawn.turns().map(it => it.price)
}

test "the last corner can't be removed" {
  expect ramp().without_corner(0).without_corner(0) == line(-50, [(100, 1000)], 200)
}

type Edit = add(Price) | move(u8, Corner) | remove(u8) | tilt(Side, Int)

test "no run of edits breaks a drawing" (edits: List<Edit>) {
  var drawn = ramp()
  for change in edits {
    drawn = match change {
      :add(price) => drawn.with_corner_added(price).map(added => added.0) else drawn
      :move(at, to) => drawn.with_corner_moved(Int(at) % drawn.corners.size, to)
      :remove(at) => drawn.without_corner(Int(at) % drawn.corners.size)
      :tilt(side, slope) => drawn.with_slope(side, slope)
    }
  }

  expect drawn.corners.all(corner => drawn.payoff_at(corner.price) == corner.payoff)
}
