import ./quote_table { read }

test "a written table reads back" (chain: Chain) {
  reading = read(write(chain))
  expect reading.problems.is_empty() and reading.share == chain.share
  expect reading.quotes == chain.quotes.sorted_by(quote => (quote.strike, Int(quote.kind)))
}
