import ./helpers { call_95, problems, put_95 }
import ./reader/layout { columns_hint }

test "the same quotes are read from every layout" {
  text = each(
    "95 7.10 7.30 2 2.25",
    "95, 7.10, 7.30, 2, 2.25",
    "95;7,10;7,30;2;2,25",
    "Strike  Call bid  Call ask  Put bid  Put ask\n95 7.10 7.30 2 2.25",
    "Strike\tCall Bid\tCall Ask\tPut Bid\tPut Ask\r\n$95\t$7.10\t$7.30\t$2.00\t$2.25\r\n\t\t\t\t",
    "put_ask,put_bid,Strike price,volume,call_ask,call_bid\n2.25,2,95,\"1,200\",7.30,7.10",
    "Calls,,,Puts,\nBid,Ask,Strike,Bid,Ask\n7.10,7.30,95,2,2.25",
    "| Type | Strike | Bid | Ask |\n|---|---|---|---|\n| C | 95 | 7.1 | 7.3 |\n| P | 95 | 2 | 2.25 |",
    "Call/Put,Strike,Bid size,Bid,Offer\nCALL,95,40,7.1,7.3\nPUT,95,10,2,2.25",
    "Puts,,,Calls,\nBid,Ask,Strike,Bid,Ask\n2,2.25,95,7.10,7.30",
    "Call options,,,Put options,\nBid,Ask,Strike,Bid,Ask\n7.10,7.30,95,2,2.25",
    "call 95 7.10 7.30\n\nput 95 2 2.25",
    "95,c,7.10,7.30\n95,p,2,2.25",
  )
  expect read(text) == Reading { quotes: [call_95, put_95] }
}

test "an option with neither price isn't listed" {
  expect read(each("95,7.10,7.30,,", "95 7.10 7.30 - -")) == Reading { quotes: [call_95] }
}

type FewStrikes = Int where 0 <= it <= 3
type FewDollars = Int where 0 <= it <= 2
data Entry { kind: quotes.Kind, strike: FewStrikes, bid: FewDollars, ask: FewDollars }

// Writes the entries with `no_market` for each price of one that's quoted at $0 and $0.
fn table_of(entries: [Entry], no_market: Str, is_wide: Bool) -> List<Text> {
  entries.map(entry => {
    Entry { kind, strike, bid, ask } = entry
    prices = if bid + ask == 0 { "{no_market} {no_market}" } else { "{bid} {ask}" }
    match (is_wide, kind) {
      (false, _) => "{kind.name} {strike} {prices}"
      (true, :call) => "{strike} {prices} - -"
      (true, :put) => "{strike} - - {prices}"
    }
  })
}

test "a bid and an ask of $0 are read just as empty cells are" (entries: List<Entry>) {
  is_wide = each(false, true)
  headings = if is_wide {
    "strike call_bid call_ask put_bid put_ask"
  } else {
    "type strike bid ask"
  }

  top = each("", headings) + "\n" + if is_wide { "9 1 2 1 2" } else { "put 9 1 2" }
  zeros = read(([top] + table_of(entries, each("0", "0.00", "$0"), is_wide)).join("\n"))
  dashes = read(([top] + table_of(entries, "-", is_wide)).join("\n"))
  expect (zeros.quotes, zeros.problems) == (dashes.quotes, dashes.problems)
  expect zeros.without_market == entries.count(it => it.bid + it.ask == 0)
  expect dashes.without_market == 0
}

test "zeros leave out only their own option, and one zero beside a blank is a mistake" {
  expect read("95 0 0 2 2.25") == Reading { quotes: [put_95], without_market: 1 }
  expect problems("95 0 - 2 2.25\n100 - 0 2 2.25")
    == ["1: The call’s ask is missing.", "2: The call’s bid is missing."]
}

test "a table with no headings may start with options that aren't listed" {
  expect read("70 - - - -\n95 7.10 7.30 2 2.25") == Reading { quotes: [call_95, put_95] }
}

test "a row is read alike whether it comes first or last" {
  (good, odd) = each(
    ("95 7.10 7.30 2 2.25", each("70 - - - -", "70 1 2 - -", "70 1.005 2.005 x -", "x 1 2 3 4")),
    ("call 95 7.10 7.30", each("put 70 - -", "put 70 - 2", "put 70 1.005 2")),
  )
  separator = each(" ", ",", "\t")
  first = read("{odd}\n{good}".replace(" ", separator))
  last = read("{good}\n{odd}".replace(" ", separator))
  expect first.quotes.sorted_by(it => it.strike) == last.quotes.sorted_by(it => it.strike)
  expect first.problems == last.problems.map(it => Problem { ..it, line: 1 })
}

test "a comma in thousands doesn't split a spaced table" {
  expect read("call 4,500 1,010.50 1,012").quotes
    == [Quote { kind: :call, strike: 4_500_00, bid: 1_010_50, ask: 1_012_00 }]
}

test "each bad row is reported by its line" {
  text = "95,7.10,7.30,2,2.25\n\n100,5,4,1,2\n105,1,2,x,3\n110,1,2\n95,1,2,,\n0,1,2,1,2\n115,,2,1,2"
  expect read(text).quotes == [call_95, put_95]
  expect problems(text) == [
    "3: The call’s bid is above its ask.",
    "4: The put’s bid, “x”, should be from $0 to $100,000 in whole cents.",
    "5: There should be 5 cells, not 3.",
    "6: The $95 call is already quoted.",
    "7: The strike has to be above zero.",
    "8: The call’s bid is missing.",
  ]
  expect problems("call 95 1 2\nswap 95 1 2") == ["2: “swap” should be call or put."]
  expect problems("95,\"7.10,7.30,2,2.25") == ["1: A quotation mark is out of place."]
}

test "columns are never guessed when the headings leave doubt" {
  text = each(
    "hello",
    "strike,bid,ask\n95,1,2",
    "strike,bid,ask,bid,ask\n95,1,2,3,4",
    "strike,call bid,call ask,put bid,put last\n95,1,2,3,4",
    "strike,bid,ask,put bid,put ask\n95,1,2,3,4",
    "k,pb,pa,cb,ca\n95,1,2,3,4",
  )
  expect problems(text) == ["1: {columns_hint}"]
}

table Column | heading: Str | cell: Str {
  kind       | "type"       | "put"
  bid        | "bid"        | "1"
  ask        | "ask"        | "12"
  call_bid   | "call bid"   | "3"
  call_ask   | "call ask"   | "14"
  put_bid    | "put bid"    | "5"
  put_ask    | "put ask"    | "16"
}

test "a table that's used has had every bid and ask in it read" {
  columns = Column.all.filter(_ => each(false, true))
  (headings, cells) =
    (columns.map(it => it.heading).join(","), columns.map(it => it.cell).join(","))
  reading = read("strike,{headings}\n95,{cells}")
  if reading.quotes.is_empty() { return }
  expect reading.quotes.flat_map(quote => [Int(quote.bid), Int(quote.ask)])
    == columns.filter_map(column => column.cell.to_int()).map(dollars => dollars * 100)
}

test "no text makes the reader panic" (text: Text) { _ = read(text) }
