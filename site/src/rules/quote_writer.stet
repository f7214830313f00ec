// Writes quotes as a table that quote_table reads back.
import ./money
import ./quotes { Chain, Quote }

pub fn write(chain: Chain) -> Text {
  var text = ""
  if chain.share is some(share) {
    text += aligned(["share", money.plain(share.bid), money.plain(share.ask)])
  }

  text += aligned(["strike", "call_bid", "call_ask", "put_bid", "put_ask"])
  for strike in chain.strikes() {
    prices = quotes.Kind.all.flat_map(kind => price_cells(chain.find(kind, strike)))
    text += aligned([money.plain(strike)] + prices)
  }

  text
}

fn price_cells(listed: Quote?) -> List<Text> {
  quote = listed else return ["-", "-"]
  [money.plain(quote.bid), money.plain(quote.ask)]
}

fn aligned(cells: [Text]) -> Text { cells.map(cell => cell.pad_start(9)).join(" ") + "\n" }
