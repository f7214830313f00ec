import ./helpers { chain_of, line }

test "a shape is drawn on whatever strikes are listed" {
  chain = chain_of("40 10 11 1 2\n50 4 5 4 5\n60 1 2 10 11")
  expect Shape.straddle.drawn_on(chain, 10) == line(-10, [(50, 0)], 10)
  expect Shape.butterfly.drawn_on(chain, 10) == line(0, [(40, 0), (50, 100), (60, 0)], 0)
}

test "every shape can be drawn on any quotes" (shape: Shape, chain: Chain, lot_size: LotSize) {
  expect shape.drawn_on(chain, lot_size).corners[0].payoff == 0
}
