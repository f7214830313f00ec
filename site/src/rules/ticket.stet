// A set of option positions, with what it costs today and what it pays at expiry.
import ./quotes { Chain, Kind, Quote }

pub const max_lot_size = 1000

// The number of shares that one contract covers.
pub type LotSize = Int where 1 <= it <= max_lot_size, "A lot has from 1 to 1,000 shares."

// `lots` is positive for a purchase and negative for a sale.
pub data Position { quote: Quote, lots: Int } where lots != 0

// `cash` is set aside today and comes back at expiry. If it's negative, it's borrowed and repaid.
pub data Ticket { positions: List<Position>, lot_size: LotSize, cash: Int = 0 }

// The spec functions say what options are worth, and the claims hold the code to them.
pub spec fn call_value(strike: Int, price: Int) -> Int { max(price - strike, 0) }
pub spec fn put_value(strike: Int, price: Int) -> Int { max(strike - price, 0) }

pub spec fn option_value(quote: Quote, price: Int) -> Int {
  if quote.kind == :call { call_value(quote.strike, price) } else { put_value(quote.strike, price) }
}

// What the positions would pay if a lot were one share.
pub spec fn worth(positions: [Position], price: Int) -> Int {
  positions.sum(it => it.lots * option_value(it.quote, price))
}

pub spec fn true_payoff(ticket: Ticket, price: Int) -> Int {
  ticket.cash + ticket.lot_size * worth(ticket.positions, price)
}

pub spec fn true_premium(ticket: Ticket) -> Int {
  ticket.lot_size
    * ticket.positions.sum(it => max(it.lots, 0) * it.quote.ask - max(-it.lots, 0) * it.quote.bid)
}

pub spec fn true_cost(ticket: Ticket) -> Int { true_premium(ticket) + ticket.cash }

pub spec fn true_profit(ticket: Ticket, price: Int) -> Int {
  ticket.lot_size * worth(ticket.positions, price) - true_premium(ticket)
}

// How many more lots of this kind are bought than sold.
pub spec fn net_lots(positions: [Position], kind: Kind) -> Int {
  positions.sum(it => if it.quote.kind == kind { it.lots } else { 0 })
}

pub spec fn is_quoted(ticket: Ticket, chain: Chain) -> Bool {
  every position in ticket.positions { chain.quotes.has(position.quote) }
}

// The price for each share that this position trades at.
pub fn Position.price(self) -> Int {
  if @lots > 0 { @quote.ask } else { @quote.bid }
}

// A sale's cost is negative.
pub fn Position.cost(self, lot_size: LotSize) -> Int {
  claim if @lots > 0 { result == @lots * lot_size * @quote.ask }
  claim if @lots < 0 { result == @lots * lot_size * @quote.bid }

  // No option is ever bought for $0, wherever its quote came from.
  claim if @lots > 0 { result > 0 }

  @lots * lot_size * @price()
}

// Nobody is shown a gain for buying an option and selling it straight back.
pub proof fn round_trip_never_gains(bought: Position, sold: Position, lot_size: LotSize) {
  require bought.quote == sold.quote and bought.lots == -sold.lots
  claim bought.cost(lot_size) + sold.cost(lot_size) >= 0
}

fn Position.payoff_per_share(self, price: Int) -> Int {
  gain = if @quote.kind == :call { price - @quote.strike } else { @quote.strike - price }
  if gain > 0 { @lots * gain } else { 0 }
}

// What's paid for the purchases, less what the sales bring in.
pub fn Ticket.premium(self) -> Int {
  claim result == true_premium(self)

  @lot_size * @positions.sum(it => it.lots * it.price())
}

pub fn Ticket.cost(self) -> Int {
  claim result == true_cost(self)

  @premium() + @cash
}

pub fn Ticket.payoff_at(self, price: Int) -> Int {
  claim result == true_payoff(self, price)

  @cash + @lot_size * @positions.sum(it => it.payoff_per_share(price))
}

pub fn Ticket.profit_at(self, price: Int) -> Int {
  claim result == true_profit(self, price)

  @payoff_at(price) - @cost()
}

// Splits this into a ticket for each position, and one for any cash.
pub fn Ticket.parts(self) -> List<Ticket> {
  var parts = @positions.map(it => Ticket { positions: [it], lot_size: @lot_size })
  if @cash != 0 { parts.push(Ticket { ..self, positions: [] }) }
  parts
}

pub fn Ticket.lots_traded(self) -> Int { @positions.sum(it => it.lots.abs()) }

pub fn Ticket.lots_of(self, quote: Quote) -> Int {
  @positions.sum(it => if it.quote == quote { it.lots } else { 0 })
}

// How many more lots of this kind are sold than bought.
pub fn Ticket.uncovered(self, kind: Kind) -> Int {
  claim result == max(0, -net_lots(@positions, kind))

  max(0, -@positions.sum(it => if it.quote.kind == kind { it.lots } else { 0 }))
}

// What would be lost by closing every position at once, at the same quotes.
pub fn Ticket.cost_to_unwind(self) -> Int {
  @lot_size * @positions.sum(it => it.lots.abs() * (it.quote.ask - it.quote.bid))
}

pub proof fn only_puts_slope_below_the_strikes(positions: [Position], price: Int) {
  require every it in positions { price < it.quote.strike }
  claim worth(positions, price + 1) - worth(positions, price) == -net_lots(positions, :put)
}
