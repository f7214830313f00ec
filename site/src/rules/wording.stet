// How positions and their figures are put into words.
import fields
import ./assembly { Obstacle }
import ./break_evens { BreakEven, always_gains, always_loses }
import ./extremes { gains_without_limit, is_best_at, is_worst_at, loses_without_limit, runs_on }
import ./interest { Interest }
import ./money { dollars, in_dollars, with_cents }
import ./quotes { Kind }
import ./ticket {
  Position, Shares, Ticket, Uncovered, has_uncovered, true_cost, true_profit, uncovered_lots,
  uncovered_shares,
}
import ./trial { Row }

// As in "Sell 2 × $100 call".
pub fn trade(position: Position) -> Text {
  verb = if position.lots > 0 { "Buy" } else { "Sell" }
  "{verb} {position.lots.abs().with_commas()} × {dollars(position.quote.strike)} {position.quote.kind.name}"
}

// A number of lots, with its sign.
pub fn lots(count: Int) -> Text {
  sign = if count > 0 { "+" } else if count < 0 { "−" } else { "" }
  "{sign}{count.abs().with_commas()}"
}

// As in "Short 200 shares".
pub fn share_trade(shares: Shares, lot_size: Int) -> Text {
  verb = if shares.lots > 0 { "Buy" } else { "Short" }
  "{verb} {(shares.lots.abs() * lot_size).with_noun("share", "shares")}"
}

pub data Listing { row: Row, trade: Text, price: Text, cost: Text, is_sale: Bool }
pub Listing is fields.Fields

// Returns the words for each position, with any shares first.
pub fn listings(held: Ticket) -> List<Listing> {
  options = held.positions.map(it => {
    listing(:option(it.quote), trade(it), it.lots, it.price(), it.cost(held.lot_size))
  })

  shares = held.shares else return options
  words = share_trade(shares, held.lot_size)
  [listing(:shares, words, shares.lots, shares.price(), held.share_cost())] + options
}

fn listing(row: Row, words: Str, count: Int, price: Int, cost: Int) -> Listing {
  Listing {
    row,
    trade: words,
    price: "{money.exact(price)} {if count > 0 { "ask" } else { "bid" }}",
    cost: money.exact(cost),
    is_sale: count < 0,
  }
}

// Names the cash that changes hands today. With interest, it gives the amount at expiry too.
pub fn cash(held: Ticket) -> Text {
  due = money.exact(held.cash.abs())
  match (held.cash < 0, held.interest.rate > 0) {
    (false, false) => "Cash set aside until expiry"
    (true, false) => "Cash borrowed until expiry"
    (false, true) => "Cash set aside, for {due} at expiry"
    (true, true) => "Cash borrowed, with {due} to repay at expiry"
  }
}

// Returns none at 0%.
pub fn interest_note(terms: Interest) -> Text? {
  if terms.rate == 0 { return none }
  days = Int(terms.days).with_noun("day", "days")
  "Interest is {terms.percent()}% a year for {days}, and profit is after interest."
}

spec fn counted(count: Int, thing: [u8]) -> [u8] {
  decimal_with_commas(count) + " " + thing + if count == 1 { "" } else { "s" }
}

// As in "1 sold call and 100 shorted shares are uncovered".
pub spec fn uncovered_in_words(lots: Int, shares: Int, kind: Kind) -> [u8] {
  opaque
  sold = counted(lots, if kind == :call { "sold call" } else { "sold put" })
  held = counted(shares, if kind == :call { "shorted share" } else { "bought share" })
  named = if shares == 0 { sold } else if lots == 0 { held } else { sold + " and " + held }
  named + if lots + shares == 1 { " is uncovered" } else { " are uncovered" }
}

pub spec fn what_is_uncovered(held: Ticket, kind: Kind) -> [u8] {
  uncovered_in_words(uncovered_lots(held, kind), uncovered_shares(held, kind), kind)
}

pub fn uncovered(open: Uncovered, kind: Kind) -> Text {
  claim result == uncovered_in_words(open.lots, open.shares, kind)

  (option, share) = if kind == :call {
    ("sold call", "shorted share")
  } else {
    ("sold put", "bought share")
  }

  (sold, held) =
    (open.lots.with_noun(option, "{option}s"), open.shares.with_noun(share, "{share}s"))
  named = if open.shares == 0 { sold } else if open.lots == 0 { held } else { "{sold} and {held}" }
  "{named} {if open.lots + open.shares == 1 { "is" } else { "are" }} uncovered"
}

// The words give the true count of what's uncovered, and the true rate at which the loss grows.
// With no options, they name no price.
pub spec fn warns(words: [u8], held: Ticket) -> Bool {
  slope = extremes.final_slope(held)
  any from: Int {
    start = if held.positions.is_empty() {
      ". Each".bytes
    } else {
      ". Above " + in_dollars(from) + ", each"
    }

    runs_on(held, from, slope)
      and words
        == what_is_uncovered(held, :call)
          + start
          + " $1 rise costs another "
          + in_dollars(-slope * 100)
          + "."
  }
}

// Returns the warning for a loss that grows without limit, if there is such a loss.
pub fn unlimited_loss(held: Ticket) -> Text? {
  // If there's no warning, then there's a floor that no price takes the profit below.
  claim if result is none {
    extremes.worst(held) is :limited(floor, _) and every price: Int {
      if price >= 0 { true_profit(held, price) >= floor }
    }
  }

  claim if result is not none { extremes.worst(held) is :unlimited(_, _) }
  claim (result is not none) == loses_without_limit(held)
  claim (result is not none) == has_uncovered(held, :call)
  claim if result is some(words) { warns(words, held) }

  proof extremes.final_slope_is_the_calls_and_shares(held)
  :unlimited(from, slope) = extremes.worst(held) else return none
  open = uncovered(try held.uncovered(:call), :call)
  start = if held.positions.is_empty() { ". Each" } else { ". Above {dollars(from)}, each" }
  "{open}{start} $1 rise costs another {dollars(-slope * 100)}."
}

spec fn amount_or_none(cents: Int) -> [u8] {
  if cents > 0 { in_dollars(cents) } else { "None" }
}

spec fn gives_worst_loss(words: [u8], held: Ticket) -> Bool {
  if loses_without_limit(held) { return words == "Unlimited" }
  any price: Int {
    is_worst_at(held, price) and words == amount_or_none(-true_profit(held, price))
  }
}

spec fn gives_best_gain(words: [u8], held: Ticket) -> Bool {
  if gains_without_limit(held) { return words == "Unlimited" }
  any price: Int {
    is_best_at(held, price) and words == amount_or_none(true_profit(held, price))
  }
}

pub fn most_lost(held: Ticket) -> Text {
  claim gives_worst_loss(result, held)

  :limited(profit, _) = extremes.worst(held) else return "Unlimited"
  if profit < 0 { dollars(-profit) } else { "None" }
}

pub fn most_gained(held: Ticket) -> Text {
  claim gives_best_gain(result, held)

  :limited(profit, _) = extremes.best(held) else return "Unlimited"
  if profit > 0 { dollars(profit) } else { "None" }
}

pub fn break_even_prices(held: Ticket) -> List<Text> {
  claim if break_evens.of(held).is_empty() {
    (always_gains(held) and result == ["None: it gains at every price"])
      or (always_loses(held) and result == ["None: it loses at every price"])
  } else {
    result == break_evens.of(held).map(it => break_even(it))
  }

  found = break_evens.of(held)
  if not found.is_empty() { return found.map(it => break_even(it)) }
  ["None: it {if held.profit_at(0) > 0 { "gains" } else { "loses" }} at every price"]
}

pub fn break_even(found: BreakEven) -> Text {
  claim if found is :near(price) {
    result == "≈ " + with_cents(price)
  } else {
    not result.starts_with("≈")
  }

  claim if found is :exactly(from, some(to)) {
    result.starts_with(with_cents(from)) and result.ends_with(with_cents(to))
  }

  match found {
    :near(price) => "≈ {money.exact(price)}"
    :exactly(0, none) => "Every price"
    :exactly(from, none) => "{money.exact(from)} and above"
    :exactly(from, some(to)) if from == to => money.exact(from)
    :exactly(from, some(to)) => "{money.exact(from)} to {money.exact(to)}"
  }
}

pub fn obstacle(found: Obstacle) -> Text {
  match found {
    :unlisted(kind, strike) => "It needs a {dollars(strike)} {kind.name}, which isn’t quoted."
    :unbalanced => "It needs a strike that has both a call and a put."
    :share_unlisted =>
      "It needs the share’s bid and ask. Add a row to the quotes, such as “share 99.95 100.05”."
    :needs_no_shares => "This line needs no shares."
  }
}

pub fn rows_left_out(count: Int) -> Text {
  claim result
    == counted(count, "position") + if count == 1 { " is left out." } else { " are left out." }

  "{count.with_noun("position", "positions")} {if count == 1 { "is" } else { "are" }} left out."
}

// The whole answer as plain text, to paste into a note. The warning goes with it. `left_out` is how
// many more rows the whole trade has.
pub fn summary(held: Ticket, left_out: Int = 0) -> Text {
  claim if left_out > 0 { result.starts_with(rows_left_out(left_out) + "\n") }
  claim result.ends_with(figures(held))

  var text = if left_out > 0 { "{rows_left_out(left_out)}\n" } else { "" }
  for it in listings(held) { text.add("{it.trade} at {it.price}: {it.cost}\n") }
  if held.cash != 0 { text.add("{cash(held)}: {money.exact(held.cash_today())}\n") }
  text + figures(held)
}

fn figures(held: Ticket) -> Text {
  claim result.starts_with("Total cost today: " + with_cents(true_cost(held)) + "\n")
  claim result.ends_with(limits(held))

  "Total cost today: {money.exact(held.cost())}\n"
    + "Shares in a lot: {held.lot_size}\n"
    + (interest_note(held.interest).map(note => "{note}\n") else "")
    + "Break-evens: {break_even_prices(held).join("; ")}\n"
    + limits(held)
}

fn limits(held: Ticket) -> Text {
  claim any gain: Text {
    gives_best_gain(gain, held)
      and if loses_without_limit(held) {
        any warning: Text {
          warns(warning, held) and result == "Best gain: {gain}\nWorst loss: Unlimited\n{warning}"
        }
      } else {
        any loss: Text {
          gives_worst_loss(loss, held) and result == "Best gain: {gain}\nWorst loss: {loss}"
        }
      }
  }

  both = "Best gain: {most_gained(held)}\nWorst loss: {most_lost(held)}"
  if unlimited_loss(held) is some(warning) { "{both}\n{warning}" } else { both }
}
