import ./drawing { Corner }
import ./helpers { SmallDrawing, line, small_drawing }
import ./sample

// Returns each strike in dollars at which the fit bends, with its lots.
fn bends(drawn: Drawing, method: Method) -> List<(Int, Int)> {
  all = of(drawn, sample.chain(), 100, method).bends
  all.filter(bend => bend.lots != 0).map(bend => (bend.strike / 100, bend.lots))
}

fn Fit.at(self, price: Int) -> Int {
  passed = @bends.filter(bend => bend.strike < price)
  @level + @lot_size * (@left_lots * price + passed.sum(bend => bend.lots * (price - bend.strike)))
}

test "a line that options can build is left as it is" {
  butterfly = line(0, [(90, 0), (100, 1000), (110, 0)], 0)
  expect bends(butterfly, each(Method.each_corner, Method.every_strike))
    == [(90, 1), (100, -2), (110, 1)]
}

test "corners move to the nearest strikes, and slopes are rounded" {
  expect bends(line(0, [(91, 0), (104, 2700)], 0), :each_corner) == [(90, 2), (105, -2)]
  expect bends(line(0, [(10, 0)], 149), :each_corner) == [(75, 1)]
}

test "a slope that's too gentle for a lot becomes a staircase if every strike is used" {
  gentle = line(0, [(85, 0), (115, 1000)], 0)
  expect bends(gentle, :each_corner).is_empty()
  expect bends(gentle, :every_strike) == [(90, 1), (95, -1), (105, 1), (110, -1)]
}

test "a line that starts from zero needs no cash, however it's rounded" {
  method = each(Method.each_corner, Method.every_strike)
  rounded = of(line(0, [(90, 0), (100, each(1_700, -1_700))], 0), sample.chain(), 100, method)
  expect rounded.level == 0
}

test "a line that ends at zero is pinned there, and not at its first turn" (method: Method) {
  expect of(line(0, [(90, 1_700), (100, 0)], 0), sample.chain(), 100, method).at(100_00) == 0
}

test "a line that never turns is matched at today's price" (method: Method) {
  straight = each(line(130, [(80, 0)], 130), line(0, [(0, -10_400), (120, 5_200)], 130))
  expect of(straight, sample.chain(), 100, method).at(100_00) == 2_600_00
}

test "rounding never tips an end the other way, or tilts a flat one" (
  small: SmallDrawing,
  method: Method,
) {
  drawn = small_drawing(small)
  fit = of(drawn, sample.chain(), 100, method)
  right_lots = fit.left_lots + fit.bends.sum(bend => bend.lots)
  expect (fit.left_lots * 100 - drawn.left_slope).abs() <= 50
  expect (right_lots * 100 - drawn.right_slope).abs() <= 50
}

test "turns past the strikes count only by the line's height at the outer strikes" (
  small: SmallDrawing,
) {
  // The sample's strikes run from $75 to $125. This line turns outside them, and perhaps at $100.
  outside = small_drawing(small).corners.filter(it => it.price < 75_00 or it.price > 125_00)
  middle = each(List<Corner>(), [Corner.near(100_00, small.first.payoff)])
  ends = [Corner.near(50_00, 1_234_56), Corner.near(150_00, -4_321_09)]
  drawn = Drawing { corners: (outside + middle + ends).sorted_by(it => it.price) }

  prices = [75_00] + middle.map(it => Int(it.price)) + [125_00]
  cut = Drawing { corners: prices.map(price => Corner.near(price, drawn.payoff_at(price))) }
  if cut.turns().size < prices.size { return }
  lot_size = each(1, 100)
  expect of(drawn, sample.chain(), lot_size, :each_corner)
    == of(cut, sample.chain(), lot_size, :each_corner)
}

test "with every strike, the fit is within half a lot's step at each" (small: SmallDrawing) {
  drawn = small_drawing(small)
  fit = of(drawn, sample.chain(), 100, :every_strike)
  expect fit.bends.all(it => (fit.at(it.strike) - drawn.payoff_at(it.strike)).abs() <= 250_00)
}
