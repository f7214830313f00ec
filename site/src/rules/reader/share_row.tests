import ../helpers { call_95, problems, put_95 }
import ../quote_table { Reading, read }
import ../quotes { Quote }

const share = ShareQuote { bid: 99_95, ask: 100_05 }

// The rows of a table that quotes the $95 call and put.
fn any_layout() -> List<Text> {
  each(
    "95 7.10 7.30 2 2.25",
    "95, 7.10, 7.30, 2, 2.25",
    "95;7,10;7,30;2;2,25",
    "XYZ\nStrike\tCall Bid\tCall Ask\tPut Bid\tPut Ask\n95\t7.10\t7.30\t2\t2.25",
    "Puts,,,Calls,\nBid,Ask,Strike,Bid,Ask\n2,2.25,95,7.10,7.30",
    "| Type | Strike | Bid | Ask |\n|---|---|---|---|\n| C | 95 | 7.1 | 7.3 |\n| P | 95 | 2 | 2.25 |",
    "type,strike,ask,bid\ncall,95,7.30,7.10\nput,95,2.25,2",
  )
    .lines()
    .map(line => "{line}")
}

// Returns a table with this row somewhere in it, and the row's line.
fn anywhere(row: Str) -> (Text, Int) {
  var rows = any_layout()
  at = each(0..=rows.size)
  rows.insert(at, row)
  (rows.join("\n"), at + 1)
}

test "the share's row is read anywhere in any layout, however it's separated" {
  (text, _) = anywhere(
    each(
      "share 99.95 100.05",
      "Stock,,99.95,100.05",
      "SHARE\t$99.95\t$100.05\t\t",
      ";stock;99,95;100,05",
      "| Share | | 99.95 | 100.05 |",
      "share - 99,95 100,05",
      `"share","99.95","100.05"`,
    )
  )
  expect read(text) == Reading { quotes: [call_95, put_95], share }
}

test "a bad row for the share is reported by its line, wherever it is" {
  (row, message) = each(
    ("share 100.05 99.95", "The share’s bid is above its ask."),
    ("share 1 0", "The share’s bid is above its ask."),
    ("share 100", share_hint),
    ("share,,0", share_hint),
    ("share 99 100 101", share_hint),
    ("share -1 2", "The share’s bid, “-1”, should be from $0 to $100,000 in whole cents."),
    ("share 1 2.005", "The share’s ask, “2.005”, should be from $0 to $100,000 in whole cents."),
    ("share 1 100001", "The share’s ask, “100001”, should be from $0 to $100,000 in whole cents."),
  )
  (text, line) = anywhere(row)
  expect problems(text) == ["{line}: {message}"] and read(text).chain() is none
}

test "a share with no market isn't listed, but one with a $0 bid is" {
  quotes: List<Quote> = [call_95, put_95]
  (row, expected) = each(
    ("share 0 0.00", Reading { quotes, is_share_without_market: true }),
    ("share - -", Reading { quotes }),
    ("share 0 1,000", Reading { quotes, share: ShareQuote { bid: 0, ask: 1_000_00 } }),
  )
  expect read(anywhere(row).0) == expected
}

test "a second row for the share is a mistake, and mistakes come in order" {
  text = "{each("share 1 2", "share 0 0")}\nstock 1 2\ncall 95 2 1\nshare x 2"
  expect problems(text)
    == ["2: The share already has a row.", "3: The call’s bid is above its ask.", "4: {share_hint}"]
}

test "a table needs an option as well as the share" {
  text = "share 1 2\n" + each("", "type,strike,bid,ask", "call 95 0 0")
  expect problems(text) == ["1: The table needs an option as well as the share."]
}

test "a title or a heading that starts with the same word isn't the share's row" {
  text = each(
    each("Stock", "Stock options", "Share price 100", "Stock - XYZ", "Stock,,,")
      + "\ntype,strike,bid,ask\ncall,95,7.10,7.30",
    "Stock,Type,Strike,Bid,Ask\nXYZ,call,95,7.10,7.30",
    "Asset,Type,Strike,Bid,Ask\nstock,call,95,7.10,7.30",
  )
  expect read(text) == Reading { quotes: [call_95] }
  expect read("{text}\nshare 99.95 100.05") == Reading { quotes: [call_95], share }
}
