// The made-up quotes that the page starts with, for a share that trades at about $100.
import ./money { Price }
import ./quotes { Chain, Quote }

// Each row has a strike, the call's bid and ask, and the put's. They aren't text for quote_table,
// since old work may open on them, and every change to that reader would then touch saved data.
const rows: List<(Price, Price, Price, Price, Price)> = [
  (75_00, 25_05, 25_65, 31, 36),
  (80_00, 20_40, 20_90, 61, 67),
  (85_00, 16_00, 16_40, 1_16, 1_24),
  (90_00, 12_05, 12_35, 2_15, 2_25),
  (95_00, 8_70, 8_90, 3_73, 3_87),
  (100_00, 5_95, 6_15, 5_95, 6_15),
  (105_00, 3_93, 4_07, 8_90, 9_10),
  (110_00, 2_50, 2_60, 12_40, 12_70),
  (115_00, 1_51, 1_59, 16_35, 16_75),
  (120_00, 87, 93, 20_65, 21_15),
  (125_00, 48, 53, 25_20, 25_80),
]

pub fn chain() -> Chain {
  var quotes = List<Quote>()
  for (strike, call_bid, call_ask, put_bid, put_ask) in rows {
    quotes.push(Quote { kind: :call, strike, bid: call_bid, ask: call_ask })
    quotes.push(Quote { kind: :put, strike, bid: put_bid, ask: put_ask })
  }

  Chain.from(quotes) else panic("the sample has quotes")
}
