// What the positions leave uncovered, and where they fall short of the drawing.
import ./drawing { Side }
import ./extremes { is_worst_at, loses_without_limit }
import ./fit { pays_exactly }
import ./lost_steps { LostStep }
import ./money { dollars, in_dollars, is_rounded, with_sign }
import ./shortfalls { Drift, Gap, is_always_close, is_drift, is_never_wider, is_widest }
import ./ticket { Ticket, has_uncovered, is_quoted, true_profit }
import ./wording { warns, what_is_uncovered }
import ./work { Work }

pub type Tone = danger | caution | calm
pub data Risk { key title: Text, tone: Tone, detail: Text }

spec fn is_a_shortfall(risk: Risk) -> Bool {
  opaque
  risk.title is "Whole lots miss your line" | "The left end drifts from your line"
    | "The right end drifts from your line"
}

spec fn reports_a_shortfall(risks: [Risk]) -> Bool {
  any risk in risks { is_a_shortfall(risk) }
}

spec fn gives_any_gap(risks: [Risk], held: Ticket, work: Work) -> Bool {
  is_never_wider(held, work, 0) or any gap: Gap {
    is_widest(gap, held, work) and any risk in risks { gives_gap(risk, gap) }
  }
}

spec fn gives_any_drift(risks: [Risk], held: Ticket, work: Work, side: Side) -> Bool {
  any drift: Drift {
    is_drift(drift, held, work, side)
      and (drift.change == 0 or any risk in risks { gives_drift(risk, drift, side) })
  }
}

spec fn gives_any_shortfalls(risks: [Risk], held: Ticket, work: Work) -> Bool {
  opaque
  gives_any_gap(risks, held, work)
    and gives_any_drift(risks, held, work, :left)
    and gives_any_drift(risks, held, work, :right)
}

spec fn is_a_true_shortfall(risk: Risk, held: Ticket, work: Work) -> Bool {
  opaque
  (any gap: Gap { is_widest(gap, held, work) and gives_gap(risk, gap) }) or any side: Side {
    any drift: Drift {
      is_drift(drift, held, work, side) and drift.change != 0 and gives_drift(risk, drift, side)
    }
  }
}

// Returns the risks, with the gravest first.
pub fn of(held: Ticket, work: Work) -> List<Risk> {
  claim any risk in result { gives_worst_case(risk, held) }
  claim if loses_without_limit(held) {
    result.first() is some(risk) and gives_worst_case(risk, held)
  }

  claim if has_uncovered(held, :put) {
    any risk in result { gives_uncovered_fall(risk, held) }
  }

  claim if is_quoted(held, work.chain) { gives_any_shortfalls(result, held, work) }
  claim every risk in result {
    if is_quoted(held, work.chain) and is_a_shortfall(risk) {
      is_a_true_shortfall(risk, held, work)
    }
  }

  // Someone who's told of no miss and no drift gets what they drew, to the cent, at every price.
  claim if is_quoted(held, work.chain) and not reports_a_shortfall(result) {
    is_always_close(held, work)
  }

  // And nobody is told that whole lots fall short when they don't.
  claim if pays_exactly(held, work.drawn, work.chain, held.lot_size) {
    not reports_a_shortfall(result)
  }

  var found: List<Risk> = [worst_case(held)]
  if uncovered_fall(held) is some(risk) { found.push(risk) }
  short = falling_short(held, work)
  found.extend(short)
  if lost_step(work) is some(risk) { found.push(risk) }
  if early_exercise(held) is some(risk) { found.push(risk) }
  if spread(held) is some(risk) { found.push(risk) }

  ranked = found.sorted_by(risk => Int(risk.tone))
  prove reports_a_shortfall(ranked) == not short.is_empty() by {
    if short.first() is some(first) { prove ranked.has(first) }
  }

  proof more_risks_still_give(short, ranked, held, work)
  ranked
}

proof fn more_risks_still_give(few: [Risk], more: [Risk], held: Ticket, work: Work) {
  require every risk in few { more.has(risk) }
  claim if gives_any_shortfalls(few, held, work) { gives_any_shortfalls(more, held, work) }
}

spec fn gives_worst_case(risk: Risk, held: Ticket) -> Bool {
  if loses_without_limit(held) {
    return risk.title == "The loss has no limit"
      and risk.tone == :danger
      and any warning: Text { warns(warning, held) and risk.detail.starts_with(warning) }
  }

  any price: Int {
    profit = true_profit(held, price)
    is_worst_at(held, price)
      and if profit < 0 {
        risk.title == "The loss stops at " + in_dollars(-profit)
          and risk.detail
            == "You lose that much if the price ends at "
              + in_dollars(price)
              + ", and no price is worse."
      } else {
        risk.title
          == if held.positions.is_empty() {
            "Nothing is at risk"
          } else {
            "It can’t lose at expiry"
          }
      }
  }
}

fn worst_case(held: Ticket) -> Risk {
  claim gives_worst_case(result, held) and not is_a_shortfall(result)

  match extremes.worst(held) {
    :unlimited(_, _) => Risk {
      title: "The loss has no limit",
      tone: :danger,
      detail: "{wording.unlimited_loss(held) else ""} Nothing caps how far a price can rise.",
    }
    :limited(profit, price) if profit < 0 => Risk {
      title: "The loss stops at {dollars(-profit)}",
      tone: :calm,
      detail: "You lose that much if the price ends at {dollars(price)}, and no price is worse.",
    }
    :limited(_, _) if held.positions.is_empty() => Risk {
      title: "Nothing is at risk",
      tone: :calm,
      detail: "With no options, you neither gain nor lose.",
    }
    :limited(_, _) => Risk {
      title: "It can’t lose at expiry",
      tone: :caution,
      detail: "If it can gain too, check the quotes. Real ones rarely give money away.",
    }
  }
}

spec fn cost_of_a_fall_to(held: Ticket, price: Int) -> Int {
  true_profit(held, price + 1) - true_profit(held, price)
}

spec fn falls_steadily_below(held: Ticket, strike: Int) -> Bool {
  strike > 0
    and every price in 0..strike { cost_of_a_fall_to(held, price) == cost_of_a_fall_to(held, 0) }
}

// With no options, a fall costs the same from any price.
spec fn fall_in_words(held: Ticket, strike: Int) -> [u8] {
  cost = in_dollars(cost_of_a_fall_to(held, 0) * 100)
  start = if held.positions.is_empty() {
    "Each".bytes
  } else {
    "Below " + in_dollars(strike) + ", each"
  }

  falling = start + " $1 fall costs " + cost + ". "
  falling + "If the share ends worthless, your result is " + with_sign(true_profit(held, 0)) + "."
}

spec fn gives_uncovered_fall(risk: Risk, held: Ticket) -> Bool {
  opaque
  risk.title == what_is_uncovered(held, :put) and risk.tone == :danger and any strike: Int {
    falls_steadily_below(held, strike) and risk.detail == fall_in_words(held, strike)
  }
}

fn uncovered_fall(held: Ticket) -> Risk? {
  claim (result is not none) == has_uncovered(held, :put)
  claim if result is some(risk) {
    gives_uncovered_fall(risk, held) and not is_a_shortfall(risk)
  }

  // Nobody whose loss keeps growing as the share falls to nothing goes unwarned.
  claim (result is not none) == (true_profit(held, 0) < true_profit(held, 1))

  open = try held.uncovered(:put)
  rate = open.lots * held.lot_size + open.shares
  lowest = held.positions.map(it => it.quote.strike).min() else money.max_price
  prove every price in 0..lowest { cost_of_a_fall_to(held, price) == rate } by {
    ticket.only_puts_slope_below_the_strikes(held.positions, price)
  }

  start = if held.positions.is_empty() { "Each" } else { "Below {dollars(lowest)}, each" }
  Risk {
    title: wording.uncovered(open, :put),
    tone: :danger,
    detail: "{start} $1 fall costs {dollars(rate * 100)}. "
      + "If the share ends worthless, your result is {money.signed(held.profit_at(0))}.",
  }
}

fn falling_short(held: Ticket, work: Work) -> List<Risk> {
  claim every risk in result { is_a_shortfall(risk) }
  claim if is_quoted(held, work.chain) { gives_any_shortfalls(result, held, work) }
  claim every risk in result {
    if is_quoted(held, work.chain) { is_a_true_shortfall(risk, held, work) }
  }

  claim if is_quoted(held, work.chain) and result.is_empty() { is_always_close(held, work) }
  claim if pays_exactly(held, work.drawn, work.chain, held.lot_size) { result.is_empty() }

  gap = shortfalls.widest_gap(held, work)
  (left, right) = (shortfalls.drift(held, work, :left), shortfalls.drift(held, work, :right))
  prove if is_quoted(held, work.chain) and gap is none and left.change == 0 and right.change == 0 {
    is_always_close(held, work)
  } by {
    shortfalls.nothing_is_missed(held, work, left, right)
  }

  prove if pays_exactly(held, work.drawn, work.chain, held.lot_size) {
    gap is none and left.change == 0 and right.change == 0
  } by {
    if gap is some(widest) { shortfalls.exact_has_no_gap(held, work, widest) }
    shortfalls.exact_has_no_drift(held, work, :left, left)
    shortfalls.exact_has_no_drift(held, work, :right, right)
  }

  var found = List<Risk>()
  if gap is some(widest) { found.push(missed_by(widest)) }
  if left.change != 0 { found.push(drifting(left, :left)) }
  if right.change != 0 { found.push(drifting(right, :right)) }
  found
}

spec fn gives_gap(risk: Risk, gap: Gap) -> Bool {
  opaque
  amount = in_dollars(gap.amount.abs()) + if gap.amount > 0 { " more" } else { " less" }
  risk.title == "Whole lots miss your line"
    and risk.detail.starts_with(
      "At " + in_dollars(gap.price) + " they pay " + amount + " than you drew. "
    )
}

fn missed_by(gap: Gap) -> Risk {
  claim gives_gap(result, gap) and is_a_shortfall(result)

  Risk {
    title: "Whole lots miss your line",
    tone: :caution,
    detail: "At {dollars(gap.price)} they pay {dollars(gap.amount.abs())} {if gap.amount > 0 { "more" } else { "less" }} "
      + "than you drew. That’s the widest gap among the strikes and your line’s turns.",
  }
}

spec fn drift_in_words(drift: Drift, side: Side, amount: [u8]) -> [u8] {
  place = (if side == :left { "Below " } else { "Above " }) + in_dollars(drift.edge)
  outcome = amount + if drift.change > 0 { " better" } else { " worse" }
  place
    + ", whole lots do "
    + outcome
    + " than your line on each $1 "
    + if side == :left { "fall." } else { "rise." }
}

spec fn gives_drift(risk: Risk, drift: Drift, side: Side) -> Bool {
  opaque
  size = max(drift.change, -drift.change)
  risk.title == "The {side.name} end drifts from your line"
    and if size < drift.run {
      risk.detail == drift_in_words(drift, side, "under $0.01")
    } else {
      any cents: Int {
        is_rounded(cents, size, drift.run)
          and risk.detail == drift_in_words(drift, side, in_dollars(cents))
      }
    }
}

fn drifting(drift: Drift, side: Side) -> Risk {
  claim gives_drift(result, drift, side) and is_a_shortfall(result)

  Drift { edge, change, run } = drift
  (beyond, move) = if side == :left { ("Below", "fall") } else { ("Above", "rise") }
  amount = if change.abs() < run { "under $0.01" } else { dollars(drift.size()) }

  Risk {
    title: "The {side.name} end drifts from your line",
    tone: :caution,
    detail: "{beyond} {dollars(edge)}, whole lots do {amount} "
      + "{if change > 0 { "better" } else { "worse" }} than your line on each $1 {move}.",
  }
}

fn lost_step(work: Work) -> Risk? {
  claim if result is some(risk) { not is_a_shortfall(risk) }

  LostStep { from, to, strike } = try lost_steps.tallest(work)
  Risk {
    title: "A step is lost",
    tone: :caution,
    detail: "The turns at {dollars(from.price)} and {dollars(to.price)} both go to the "
      + "{dollars(strike)} strike. Any strike may come closer.",
  }
}

fn early_exercise(held: Ticket) -> Risk? {
  claim if result is some(risk) { not is_a_shortfall(risk) }

  sold = held.positions.sum(it => max(-it.lots, 0))
  if sold == 0 { return none }
  Risk {
    title: "You’ve sold {sold.with_noun("lot", "lots")}",
    tone: :calm,
    detail: "A broker may want collateral, and a buyer may exercise early. The charts show expiry only.",
  }
}

fn spread(held: Ticket) -> Risk? {
  claim if result is some(risk) { not is_a_shortfall(risk) }

  if held.cost_to_unwind() == 0 { return none }
  Risk {
    title: "Backing out costs {dollars(held.cost_to_unwind())}",
    tone: :calm,
    detail: "That’s the gap between the bids and the asks, if you close everything at these quotes.",
  }
}
