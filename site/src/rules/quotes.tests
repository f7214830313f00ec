fn quote(kind: Kind, strike: Price, bid: Price) -> Quote {
  Quote { kind, strike, bid, ask: bid + 10 }
}

fn chain(quotes: [Quote]) -> Chain { Chain.from(quotes) else panic("the quotes are valid") }

test "a chain needs a quote, and takes no option twice" {
  expect Chain.from([]) is none
  expect Chain.from([quote(:call, 90, 5), quote(:call, 90, 6)]) is none
  expect Chain.from([quote(:call, 90, 5), quote(:put, 90, 6)]) is not none
}

test "strikes come once each and in order, and a tie goes to the lower" {
  unsorted = chain([quote(:call, 110, 1), quote(:put, 90, 1), quote(:call, 90, 9)])
  expect unsorted.strikes() == [90, 110]
  expect [0, 100, 101, 999].map(price => unsorted.nearest_strike(price)) == [90, 90, 110, 110]
}

test "the money is where a call and a put cost most nearly the same" {
  calls: List<Quote> = [quote(:call, 90, 20), quote(:call, 100, 12), quote(:call, 110, 5)]
  expect chain(calls + [quote(:put, 90, 1), quote(:put, 110, 6)]).at_the_money() == 110
  expect chain(calls).at_the_money() == 100
}

test "with the share quoted, the money is the strike nearest its midpoint, to the half cent" {
  quotes: List<Quote> = [quote(:call, 110, 5), quote(:put, 110, 5), quote(:call, 100, 12)]
  (bid, ask, nearest) = each((104, 106, 100), (105, 106, 110), (0, 1, 100), (90, 900, 110))
  expect Chain.from(quotes, share: ShareQuote { bid, ask })?.at_the_money() == nearest
}
