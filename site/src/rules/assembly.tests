import ./fit { Bend }
import ./helpers { legs }
import ./sample

fn spread(upper: Int) -> Fit {
  bends: List<Bend> = [Bend { strike: 95_00, lots: 2 }, Bend { strike: upper, lots: -2 }]
  Fit { level: 0, left_lots: 0, bends, lot_size: 100 }
}

test "a spread of puts needs cash to pay what a spread of calls does" {
  calls = assemble(spread(105_00), [0, 0], sample.chain(), Interest {})
  puts = assemble(spread(105_00), [2, -2], sample.chain(), Interest {})
  expect (legs(calls), calls.cash) == ("2 call 95, -2 call 105", 0)
  expect (legs(puts), puts.cash) == ("2 put 95, -2 put 105", 2_000_00)
}

test "puts that would tilt the line are refused" {
  expect assemble(spread(105_00), [2, 0], sample.chain(), Interest {}) fails Obstacle.unbalanced
}

test "an option that isn't listed is never used" {
  expect assemble(spread(104_00), [0, 0], sample.chain(), Interest {}) fails Obstacle.unlisted(
    :call,
    104_00,
  )
}
