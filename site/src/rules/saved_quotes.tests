import ./old_saves { old_chain, old_quote }

fn saved_quote(quote: Quote, is_zeroed: Bool) -> Text {
  (bid, ask) = if is_zeroed { (0, 0) } else { (quote.bid, quote.ask) }
  old_quote(quote.kind, quote.strike, bid, ask)
}

test "quotes are saved in the form that every build reads" (chain: Chain) {
  options = old_chain(chain.quotes.map(quote => saved_quote(quote, false)))
  share = chain.share.map(it => json.fill(`{"bid":?,"ask":?}`, it.bid, it.ask))
  expected = share.map(it => options.replace("]}", "],\"share\":{it}}")) else options
  expect json.encode(chain) == expected and json.try_decode<Chain>(expected) == chain
}

test "a save keeps each option that has a market, and the sample stands in for none" (
  chain: Chain,
  zeroed: List<Bool>,
) {
  var written = List<Text>(), kept = List<Quote>()
  for at, quote in chain.quotes {
    written.push(saved_quote(quote, zeroed.get(at) == true))
    if zeroed.get(at) != true { kept.push(quote) }
  }

  opened = json.try_decode<Chain>(old_chain(written))
  expect opened?.quotes == if kept.is_empty() { sample.chain().quotes } else { kept }
}

test "a save with no quotes, a repeat or a bid above a $0 ask isn't opened" {
  quote = old_quote(:call, 95_00, 1, 2)
  expect json.try_decode<Chain>(old_chain([quote])) is not none
  quotes: List<Text> = each([], [quote, quote], [old_quote(:call, 95_00, 1, 0)])
  expect json.try_decode<Chain>(old_chain(quotes)) is none
}
