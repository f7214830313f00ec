import ./helpers { chain_of }

fn calls_at(strikes: [Int]) -> Chain {
  chain_of(strikes.map(strike => "c 0.{strike.zero_pad(2)} 1 2").join("\n"))
}

test "the body stays, though a butterfly beside it would move less in all" {
  expect for_butterfly([40, 50, 59], calls_at([10, 40, 49, 50, 58, 90])) == [10, 50, 90]
}

test "a tie goes to the lower strikes, from the left" {
  expect for_butterfly([40, 50, 70], calls_at([30, 40, 50, 60, 70])) == [30, 50, 70]
  expect for_condor([30, 40, 50, 70], calls_at([20, 30, 40, 50, 60, 70])) == [20, 40, 50, 70]
  expect for_condor([20, 30, 50, 60], calls_at([10, 20, 40, 50, 60])) == [10, 20, 50, 60]
}

test "a condor's inner corners don't share a strike" {
  expect for_condor([20, 30, 50, 60], calls_at([20, 40, 60, 61])) is none
}
