// A set of positions in options and shares, with what it costs today and what it pays at expiry.
import ./interest { Interest, discounted, grown }
import ./money { Price }
import ./quotes { Chain, Kind, Quote, ShareQuote }

pub const max_lot_size = 1000

// The number of shares that one contract covers.
pub type LotSize = Int where 1 <= it <= max_lot_size

pub const lot_size_hint =
  "Shares in a lot are a whole number from 1 to {max_lot_size.with_commas()}."

// Unlike the rate and the days, this takes a plus sign. Its field was once read as a plain Int,
// which took one, and an entry that worked then still does.
pub fn read_lot_size(text: Str) -> LotSize? {
  LotSize.of(try money.read_whole(text.trim().strip_prefix("+") else text))
}

// `lots` is positive for a purchase and negative for a sale.
pub data Position { quote: Quote, lots: Int } where lots != 0

// Whole lots of the share itself. `lots` is negative if they're shorted.
pub data Shares { quote: ShareQuote, lots: Int } where lots != 0

// `positions` has the options. `cash` comes back at expiry, for what's set aside today. If it's
// negative, it's repaid, for what's borrowed today.
pub data Ticket {
  shares: Shares? = none,
  positions: List<Position>,
  lot_size: LotSize,
  cash: Int = 0,
  interest: Interest = Interest {},
}

// What's left open to a move in the price: lots of sold options, and a number of single shares.
pub data Uncovered { lots: Int, shares: Int }

// The spec functions say what options are worth, and the claims hold the code to them.
pub spec fn call_value(strike: Int, price: Int) -> Int { max(price - strike, 0) }
pub spec fn put_value(strike: Int, price: Int) -> Int { max(strike - price, 0) }

pub spec fn option_value(quote: Quote, price: Int) -> Int {
  if quote.kind == :call { call_value(quote.strike, price) } else { put_value(quote.strike, price) }
}

// What the options would pay if a lot were one share.
pub spec fn worth(positions: [Position], price: Int) -> Int {
  positions.sum(it => it.lots * option_value(it.quote, price))
}

// How many lots of shares are held, which is negative if they're shorted.
pub spec fn net_shares(ticket: Ticket) -> Int { ticket.shares?.lots else 0 }

// What the options and the shares pay.
pub spec fn proceeds(ticket: Ticket, price: Int) -> Int {
  ticket.lot_size * (net_shares(ticket) * price + worth(ticket.positions, price))
}

pub spec fn true_payoff(ticket: Ticket, price: Int) -> Int { ticket.cash + proceeds(ticket, price) }

pub spec fn traded_at(lots: Int, bid: Int, ask: Int) -> Int {
  max(lots, 0) * ask - max(-lots, 0) * bid
}

pub spec fn true_premium(ticket: Ticket) -> Int {
  ticket.lot_size * ticket.positions.sum(it => traded_at(it.lots, it.quote.bid, it.quote.ask))
}

pub spec fn true_share_cost(ticket: Ticket) -> Int {
  shares = ticket.shares else return 0
  ticket.lot_size * traded_at(shares.lots, shares.quote.bid, shares.quote.ask)
}

pub spec fn true_net_cost(ticket: Ticket) -> Int { true_share_cost(ticket) + true_premium(ticket) }

pub spec fn true_cost(ticket: Ticket) -> Int {
  true_net_cost(ticket) + discounted(ticket.cash, ticket.interest)
}

pub spec fn true_profit(ticket: Ticket, price: Int) -> Int {
  proceeds(ticket, price) - grown(true_net_cost(ticket), ticket.interest)
}

// How many more lots of this kind are bought than sold.
pub spec fn net_lots(positions: [Position], kind: Kind) -> Int {
  positions.sum(it => if it.quote.kind == kind { it.lots } else { 0 })
}

// Calls are for a rise, where bought shares cover sold calls and bought calls cover shorted shares.
// Puts are for a fall, where shorted shares cover sold puts and bought puts cover bought shares.
pub spec fn uncovered_lots(ticket: Ticket, kind: Kind) -> Int {
  cover = max(if kind == :call { net_shares(ticket) } else { -net_shares(ticket) }, 0)
  max(-net_lots(ticket.positions, kind) - cover, 0)
}

pub spec fn uncovered_shares(ticket: Ticket, kind: Kind) -> Int {
  exposed = if kind == :call { -net_shares(ticket) } else { net_shares(ticket) }
  ticket.lot_size * max(exposed - max(net_lots(ticket.positions, kind), 0), 0)
}

pub spec fn has_uncovered(ticket: Ticket, kind: Kind) -> Bool {
  uncovered_lots(ticket, kind) > 0 or uncovered_shares(ticket, kind) > 0
}

pub spec fn is_quoted(ticket: Ticket, chain: Chain) -> Bool {
  (every position in ticket.positions { chain.quotes.has(position.quote) })
    and if ticket.shares is some(shares) { chain.share == shares.quote }
}

// The price for each share: the ask for a purchase, and the bid for a sale.
pub fn trade_price(lots: Int, bid: Price, ask: Price) -> Int {
  if lots > 0 { ask } else { bid }
}

pub fn Position.price(self) -> Int { trade_price(@lots, @quote.bid, @quote.ask) }

// A sale's cost is negative.
pub fn Position.cost(self, lot_size: LotSize) -> Int {
  claim if @lots > 0 { result == @lots * lot_size * @quote.ask }
  claim if @lots < 0 { result == @lots * lot_size * @quote.bid }

  // No option is ever bought for $0, wherever its quote came from.
  claim if @lots > 0 { result > 0 }

  @lots * lot_size * @price()
}

// Nobody is shown a gain for buying an option and selling it straight back.
pub proof fn round_trip_never_gains(bought: Position, sold: Position, lot_size: LotSize) {
  require bought.quote == sold.quote and bought.lots == -sold.lots
  claim bought.cost(lot_size) + sold.cost(lot_size) >= 0
}

fn Position.payoff_per_share(self, price: Int) -> Int {
  gain = if @quote.kind == :call { price - @quote.strike } else { @quote.strike - price }
  if gain > 0 { @lots * gain } else { 0 }
}

pub fn Shares.price(self) -> Int { trade_price(@lots, @quote.bid, @quote.ask) }

pub fn Ticket.share_lots(self) -> Int {
  claim result == net_shares(self)

  @shares?.lots else 0
}

// Shorted shares have a negative cost.
pub fn Ticket.share_cost(self) -> Int {
  claim result == true_share_cost(self)

  // No share is ever bought for $0 either.
  claim if net_shares(self) > 0 { result > 0 }

  shares = @shares else return 0
  @lot_size * shares.lots * shares.price()
}

// What's paid for the options that are bought, less what the sold ones bring in.
pub fn Ticket.premium(self) -> Int {
  claim result == true_premium(self)

  @lot_size * @positions.sum(it => it.lots * it.price())
}

// What the shares and the options cost together, without the cash.
pub fn Ticket.net_cost(self) -> Int {
  claim result == true_net_cost(self)

  @share_cost() + @premium()
}

pub fn Ticket.cash_today(self) -> Int { @interest.discount(@cash) }

pub fn Ticket.cost(self) -> Int {
  claim result == true_cost(self)

  @net_cost() + @cash_today()
}

pub fn Ticket.payoff_at(self, price: Int) -> Int {
  claim result == true_payoff(self, price)

  @cash + @lot_size * (@share_lots() * price + @positions.sum(it => it.payoff_per_share(price)))
}

pub fn Ticket.profit_at(self, price: Int) -> Int {
  claim result == true_profit(self, price)

  // Cash alone neither gains nor loses, at any rate.
  claim if @shares is none and @positions.is_empty() { result == 0 }

  @payoff_at(price) - @cash - @interest.grow(@net_cost())
}

// Nor does it beside any trades, so raising the whole line leaves their profit the same.
pub proof fn cash_never_gains_or_loses(held: Ticket, cash: Int, price: Int) {
  require Int.min_value() <= cash <= Int.max_value()
  claim true_profit(Ticket { ..held, cash }, price) == true_profit(held, price)
}

// Splits this into a ticket for any shares, one for each option, and one for any cash.
pub fn Ticket.parts(self) -> List<Ticket> {
  nothing = Ticket { ..self, shares: none, positions: [], cash: 0 }
  var parts = @positions.map(it => Ticket { ..nothing, positions: [it] })
  if @shares is not none { parts.insert(0, Ticket { ..nothing, shares: @shares }) }
  if @cash != 0 { parts.push(Ticket { ..nothing, cash: @cash }) }
  parts
}

pub fn Ticket.lots_traded(self) -> Int { @share_lots().abs() + @positions.sum(it => it.lots.abs()) }

pub fn Ticket.lots_of(self, quote: Quote) -> Int {
  @positions.sum(it => if it.quote == quote { it.lots } else { 0 })
}

// What's left open to a rise if `kind` is a call, or to a fall if it's a put.
pub fn Ticket.uncovered(self, kind: Kind) -> Uncovered? {
  claim (result is not none) == has_uncovered(self, kind)
  claim if result is some(open) {
    open.lots == uncovered_lots(self, kind) and open.shares == uncovered_shares(self, kind)
  }

  sold = -@positions.sum(it => if it.quote.kind == kind { it.lots } else { 0 })
  open = sold + if kind == :call { -@share_lots() } else { @share_lots() }
  if open <= 0 { return none }
  lots = sold.clamp(0, open)
  Uncovered { lots, shares: @lot_size * (open - lots) }
}

// What would be lost by closing every position at once, at the same quotes.
pub fn Ticket.cost_to_unwind(self) -> Int {
  shares = @shares.map(it => it.lots.abs() * (it.quote.ask - it.quote.bid)) else 0
  @lot_size * (shares + @positions.sum(it => it.lots.abs() * (it.quote.ask - it.quote.bid)))
}

pub proof fn only_puts_slope_below_the_strikes(positions: [Position], price: Int) {
  require every it in positions { price < it.quote.strike }
  claim worth(positions, price + 1) - worth(positions, price) == -net_lots(positions, :put)
}
