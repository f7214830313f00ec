// What the positions leave uncovered, and where they fall short of the drawing.
import ./drawing { Drawing, Gradient, Side }
import ./extremes { is_worst_at, loses_without_limit }
import ./money { divide_rounded, dollars, in_dollars, with_sign }
import ./ticket { Ticket, net_lots, true_profit }
import ./wording { sold_lots, warns }
import ./work { Work }

pub type Tone = danger | caution | calm
pub data Risk { key title: Text, tone: Tone, detail: Text }

// Returns the risks, with the gravest first.
pub fn of(held: Ticket, work: Work) -> List<Risk> {
  claim any risk in result { gives_worst_case(risk, held) }
  claim if loses_without_limit(held) {
    result.first() is some(risk) and gives_worst_case(risk, held)
  }

  claim if net_lots(held.positions, :put) < 0 {
    any risk in result { gives_uncovered_puts(risk, held) }
  }

  found = [
    some(worst_case(held)),
    uncovered_puts(held),
    widest_gap(held, work),
    drift(held, work, :left),
    drift(held, work, :right),
    early_exercise(held),
    spread(held),
  ]
  found.filter_map(it => it).sorted_by(risk => Int(risk.tone))
}

spec fn gives_worst_case(risk: Risk, held: Ticket) -> Bool {
  if loses_without_limit(held) {
    return risk.title == "The loss has no limit"
      and risk.tone == :danger
      and any warning: Text { warns(warning, held) and risk.detail.starts_with(warning) }
  }

  any price: Int {
    profit = true_profit(held, price)
    is_worst_at(held, price)
      and if profit < 0 {
        risk.title == "The loss stops at " + in_dollars(-profit)
          and risk.detail
            == "You lose that much if the price ends at "
              + in_dollars(price)
              + ", and no price is worse."
      } else {
        risk.title
          == if held.positions.is_empty() {
            "Nothing is at risk"
          } else {
            "It can’t lose at expiry"
          }
      }
  }
}

fn worst_case(held: Ticket) -> Risk {
  claim gives_worst_case(result, held)

  match extremes.worst(held) {
    :unlimited(_, _) => Risk {
      title: "The loss has no limit",
      tone: :danger,
      detail: "{wording.unlimited_loss(held) else ""} Nothing caps how far a price can rise.",
    }
    :limited(profit, price) if profit < 0 => Risk {
      title: "The loss stops at {dollars(-profit)}",
      tone: :calm,
      detail: "You lose that much if the price ends at {dollars(price)}, and no price is worse.",
    }
    :limited(_, _) if held.positions.is_empty() => Risk {
      title: "Nothing is at risk",
      tone: :calm,
      detail: "With no options, you neither gain nor lose.",
    }
    :limited(_, _) => Risk {
      title: "It can’t lose at expiry",
      tone: :caution,
      detail: "If it can gain too, check the quotes. Real ones rarely give money away.",
    }
  }
}

spec fn cost_of_a_fall_to(held: Ticket, price: Int) -> Int {
  true_profit(held, price + 1) - true_profit(held, price)
}

spec fn falls_steadily_below(held: Ticket, strike: Int) -> Bool {
  strike > 0
    and every price in 0..strike { cost_of_a_fall_to(held, price) == cost_of_a_fall_to(held, 0) }
}

spec fn fall_in_words(held: Ticket, strike: Int) -> [u8] {
  cost = in_dollars(cost_of_a_fall_to(held, 0) * 100)
  falling = "Below " + in_dollars(strike) + ", each $1 fall costs " + cost + ". "
  falling + "If the share ends worthless, your result is " + with_sign(true_profit(held, 0)) + "."
}

spec fn gives_uncovered_puts(risk: Risk, held: Ticket) -> Bool {
  risk.title == sold_lots(-net_lots(held.positions, :put), "put") + " uncovered"
    and risk.tone == :danger
    and any strike: Int {
      falls_steadily_below(held, strike) and risk.detail == fall_in_words(held, strike)
    }
}

fn uncovered_puts(held: Ticket) -> Risk? {
  claim (result is not none) == (net_lots(held.positions, :put) < 0)
  claim if result is some(risk) { gives_uncovered_puts(risk, held) }

  // Nobody whose loss keeps growing as the share falls to nothing goes unwarned.
  claim (result is not none) == (true_profit(held, 0) < true_profit(held, 1))

  proof ticket.only_puts_slope_below_the_strikes(held.positions, 0)
  lots = held.uncovered(:put)
  if lots == 0 { return none }
  lowest = try held.positions.map(it => it.quote.strike).min()
  prove cost_of_a_fall_to(held, 0) == lots * held.lot_size
  prove every price in 0..lowest { cost_of_a_fall_to(held, price) == lots * held.lot_size } by {
    ticket.only_puts_slope_below_the_strikes(held.positions, price)
  }

  prove falls_steadily_below(held, lowest)
  Risk {
    title: "{lots.with_noun("sold put is", "sold puts are")} uncovered",
    tone: :danger,
    detail: "Below {dollars(lowest)}, each $1 fall costs {dollars(lots * held.lot_size * 100)}. "
      + "If the share ends worthless, your result is {money.signed(held.profit_at(0))}.",
  }
}

// Both lines are straight between the landmarks, so the gap is widest at one of them.
fn widest_gap(held: Ticket, work: Work) -> Risk? {
  price = try work.landmarks().min_by(it => -gap_at(held, work.drawn, it).abs())
  gap = gap_at(held, work.drawn, price)
  if gap == 0 { return none }
  Risk {
    title: "Whole lots miss your line",
    tone: :caution,
    detail: "At {dollars(price)} they pay {dollars(gap.abs())} {if gap > 0 { "more" } else { "less" }} "
      + "than you drew. That’s the widest gap among the strikes and your line’s turns.",
  }
}

// Past the last landmark, a rounded slope takes the lines further and further apart.
fn drift(held: Ticket, work: Work, side: Side) -> Risk? {
  landmarks = work.landmarks()
  edge = try (if side == :left { landmarks.first() } else { landmarks.last() })
  (outward, beyond, move) = if side == :left {
    (-1_00, "Below", "fall")
  } else {
    (1_00, "Above", "rise")
  }

  // A line from a corner at $0 can drift by a fraction of a cent, so `change` is scaled by the run.
  Gradient { rise, run } = work.drawn.end_gradient(side)
  change = (held.payoff_at(edge + outward) - held.payoff_at(edge)) * run - rise * outward
  if change == 0 { return none }
  amount = if change.abs() < run {
    "under $0.01"
  } else {
    dollars(divide_rounded(change.abs(), run))
  }

  Risk {
    title: "The {side.name} end drifts from your line",
    tone: :caution,
    detail: "{beyond} {dollars(edge)}, whole lots do {amount} "
      + "{if change > 0 { "better" } else { "worse" }} than your line on each $1 {move}.",
  }
}

fn gap_at(held: Ticket, drawn: Drawing, price: Int) -> Int {
  held.payoff_at(price) - drawn.payoff_at(price)
}

fn early_exercise(held: Ticket) -> Risk? {
  sold = held.positions.sum(it => max(-it.lots, 0))
  if sold == 0 { return none }
  Risk {
    title: "You’ve sold {sold.with_noun("lot", "lots")}",
    tone: :calm,
    detail: "A broker may want collateral, and a buyer may exercise early. The charts show expiry only.",
  }
}

fn spread(held: Ticket) -> Risk? {
  if held.cost_to_unwind() == 0 { return none }
  Risk {
    title: "Backing out costs {dollars(held.cost_to_unwind())}",
    tone: :calm,
    detail: "That’s the gap between the bids and the asks, if you close everything at these quotes.",
  }
}
