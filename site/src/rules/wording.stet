// How positions and their figures are put into words.
import ./assembly { Obstacle }
import ./break_evens { BreakEven }
import ./extremes
import ./money { dollars }
import ./ticket { Position, Ticket }

// As in "Sell 2 × $100 call".
pub fn trade(position: Position) -> Text {
  verb = if position.lots > 0 { "Buy" } else { "Sell" }
  "{verb} {position.lots.abs().with_commas()} × {dollars(position.quote.strike)} {position.quote.kind.name}"
}

// A number of lots, with its sign.
pub fn lots(count: Int) -> Text {
  sign = if count > 0 { "+" } else if count < 0 { "−" } else { "" }
  "{sign}{count.abs().with_commas()}"
}

pub fn trade_price(position: Position) -> Text {
  "{money.exact(position.price())} {if position.lots > 0 { "ask" } else { "bid" }}"
}

pub fn cash(amount: Int) -> Str {
  if amount < 0 { "Cash borrowed until expiry" } else { "Cash set aside until expiry" }
}

// Returns the warning for a loss that grows without limit, if there is such a loss.
pub fn unlimited_loss(held: Ticket) -> Text? {
  // If there's no warning, then there's a floor that no price takes the profit below.
  claim if result is none {
    extremes.worst(held) is :limited(floor, _) and every price: Int {
      if price >= 0 { ticket.true_profit(held, price) >= floor }
    }
  }

  claim if result is not none { extremes.worst(held) is :unlimited(_, _) }

  :unlimited(from, slope) = extremes.worst(held) else return none
  calls = held.uncovered(:call).with_noun("sold call is", "sold calls are")
  "{calls} uncovered. Above {dollars(from)}, each $1 rise costs another {dollars(-slope * 100)}."
}

pub fn most_lost(held: Ticket) -> Text {
  :limited(profit, _) = extremes.worst(held) else return "Unlimited"
  if profit < 0 { dollars(-profit) } else { "None" }
}

pub fn most_gained(held: Ticket) -> Text {
  :limited(profit, _) = extremes.best(held) else return "Unlimited"
  if profit > 0 { dollars(profit) } else { "None" }
}

pub fn break_even_prices(held: Ticket) -> List<Text> {
  found = break_evens.of(held)
  if not found.is_empty() { return found.map(it => break_even(it)) }
  ["None: it {if held.profit_at(0) > 0 { "gains" } else { "loses" }} at every price"]
}

pub fn break_even(found: BreakEven) -> Text {
  match found {
    :near(price) => "≈ {money.exact(price)}"
    :exactly(0, none) => "Every price"
    :exactly(from, none) => "{money.exact(from)} and above"
    :exactly(from, some(to)) if from == to => money.exact(from)
    :exactly(from, some(to)) => "{money.exact(from)} to {money.exact(to)}"
  }
}

pub fn obstacle(found: Obstacle) -> Text {
  match found {
    :unlisted(kind, strike) => "It needs a {dollars(strike)} {kind.name}, which isn’t quoted."
    :unbalanced => "It needs a strike that has both a call and a put."
  }
}

// The whole answer as plain text, to paste into a note. The warning goes with it.
pub fn summary(held: Ticket) -> Text {
  var lines = held.positions.map(
    it => "{trade(it)} at {trade_price(it)}: {money.exact(it.cost(held.lot_size))}"
  )
  if held.cash != 0 { lines.push("{cash(held.cash)}: {money.exact(held.cash)}") }
  lines.push("Total cost today: {money.exact(held.cost())}")
  lines.push("Shares in a lot: {held.lot_size}")
  lines.push("Break-evens: {break_even_prices(held).join("; ")}")
  lines.push("Best gain: {most_gained(held)}")
  lines.push("Worst loss: {most_lost(held)}")
  if unlimited_loss(held) is some(warning) { lines.push(warning) }
  lines.join("\n")
}
