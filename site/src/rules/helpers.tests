import ./drawing { Corner, Drawing, Slope }
import ./money { Price }
import ./quote_table
import ./quote_writer
import ./quotes { Chain, Kind, Quote, ShareQuote }
import ./sample
import ./ticket { Position, Shares, Ticket }
import ./work { Work }

pub fn position(lots: Int, kind: Kind, strike: Price, bid: Price, ask: Price) -> Position {
  Position { quote: Quote { kind, strike, bid, ask }, lots }
}

pub fn ticket_of(positions: [Position]) -> Ticket { Ticket { positions, lot_size: 100 } }

pub fn with_shares(held: Ticket, lots: Int, bid: Price, ask: Price) -> Ticket {
  if lots == 0 { return held }
  Ticket { ..held, shares: Shares { quote: ShareQuote { bid, ask }, lots } }
}

// The numbers are tiny so that a test can try every cent, and so that ties are common.
pub data SmallPosition { lots: SmallLots, kind: Kind, strike: SmallStrike, bid: SmallPrice }
pub type SmallLots = Int where -3 <= it <= 3
pub type SmallStrike = Int where 1 <= it <= 12
pub type SmallPrice = Int where 0 <= it <= 3

pub fn small_ticket(drawn: [SmallPosition], share_lots: SmallLots) -> Ticket {
  held = drawn[..min(drawn.size, 6)].filter(it => it.lots != 0)
  options = ticket_of(held.map(it => {
    position(it.lots, it.kind, it.strike, it.bid, max(it.bid + it.strike % 2, 1))
  }))

  with_shares(options, share_lots, 5, 6)
}

// The corners are given in whole dollars.
pub fn line(left_slope: Slope, corners: [(Int, Int)], right_slope: Slope) -> Drawing {
  in_cents = corners.map(((price, payoff)) => Corner.near(price * 100, payoff * 100))
  Drawing { corners: in_cents, left_slope, right_slope }
}

// A line in and around the sample's strikes.
pub data SmallDrawing {
  first: SmallCorner,
  others: List<SmallCorner>,
  left: SmallSlope,
  right: SmallSlope,
}

pub data SmallCorner { price: NearbyPrice, payoff: i16 }
pub type NearbyPrice = Int where 60 <= it <= 140
pub type SmallSlope = Int where -350 <= it <= 350

pub fn small_drawing(small: SmallDrawing) -> Drawing {
  corners = [small.first] + small.others[..min(small.others.size, 5)]
  by_price = Map.of(corners, it => (Int(it.price), Int(it.payoff) / 8))
  line(small.left, by_price.map((price, payoff) => (price, payoff)).sorted(), small.right)
}

// The positions of each way that can be built.
pub fn tickets(entered: Work) -> List<Ticket> {
  entered.solved().ways.filter_map(way => way.ticket())
}

pub fn capped(entered: Work) -> Work {
  entered.with_loss_capped() else panic("these quotes can cap any loss")
}

pub fn legs(held: Ticket) -> Text {
  var named = held.positions.map(it => "{it.lots} {it.quote.kind.name} {it.quote.strike / 100}")
  if held.shares is some(shares) { named.insert(0, "{shares.lots} share") }
  named.join(", ")
}

// Quotes like the sample's, from `low` dollars up, with the strikes `times` as far apart.
pub data NewStrikes { low: LowStrike, times: Times }
pub type LowStrike = Int where 1 <= it <= 400
pub type Times = Int where 1 <= it <= 8

pub fn NewStrikes.price_for(self, sample_price: Int) -> Int {
  @low * 100 + (sample_price - 75_00) * @times
}

pub fn NewStrikes.chain(self) -> Chain {
  quotes = sample.chain().quotes.map(it => Quote { ..it, strike: @price_for(it.strike) })
  Chain.from(quotes) else panic("the quotes are valid")
}

pub fn chain_of(text: Str) -> Chain {
  reading = quote_table.read(text)
  Chain.from(reading.quotes, share: reading.share) else panic("the table has quotes")
}

// The sample as it would be pasted, with its headings first and one space between cells.
pub fn sample_rows() -> List<Text> {
  quote_writer.write(sample.chain()).lines().map(row => row.words().list().join(" "))
}

pub const share_row = "share 99.95 100.05"

pub fn sample_and(row: Str) -> Text { "{sample_rows().join("\n")}\n{row}" }

// Three small tables, each with two strikes. This one's headings say which prices are the calls'.
pub const named_sides = """
  strike call_bid call_ask put_bid put_ask
  95 8.70 8.90 3.73 3.87
  100 5.95 6.15 5.95 6.15
  """

pub const from_spreadsheet = "Strike\tCall bid\tCall ask\tPut bid\tPut ask\n"
  + "130\t0.25\t0.29\t29.90\t30.60\n135\t0.12\t0.16\t34.80\t35.60"

pub const unnamed_sides = """
  Bid Ask Strike Bid Ask
  8.70 8.90 95 3.73 3.87
  3.93 4.07 105 8.90 9.10
  """

pub const call_95 = Quote { kind: :call, strike: 95_00, bid: 7_10, ask: 7_30 }
pub const put_95 = Quote { kind: :put, strike: 95_00, bid: 2_00, ask: 2_25 }

pub fn problems(text: Str) -> List<Text> {
  quote_table.read(text).problems.map(it => "{it.line}: {it.message}")
}
