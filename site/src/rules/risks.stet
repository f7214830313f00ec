// What the positions leave uncovered, and where they fall short of the drawing.
import ./drawing { Drawing, Gradient, Side }
import ./extremes
import ./money { divide_rounded, dollars }
import ./ticket { Ticket }
import ./wording
import ./work { Work }

pub type Tone = danger | caution | calm
pub data Risk { key title: Text, tone: Tone, detail: Text }

// Returns the risks, with the gravest first.
pub fn of(held: Ticket, work: Work) -> List<Risk> {
  found = [
    some(worst_case(held)),
    uncovered_puts(held),
    widest_gap(held, work),
    drift(held, work, :left),
    drift(held, work, :right),
    early_exercise(held),
    spread(held),
  ]
  found.filter_map(it => it).sorted_by(risk => Int(risk.tone))
}

fn worst_case(held: Ticket) -> Risk {
  match extremes.worst(held) {
    :unlimited(_, _) => Risk {
      title: "The loss has no limit",
      tone: :danger,
      detail: "{wording.unlimited_loss(held) else ""} Nothing caps how far a price can rise.",
    }
    :limited(profit, price) if profit < 0 => Risk {
      title: "The loss stops at {dollars(-profit)}",
      tone: :calm,
      detail: "You lose that much if the price ends at {dollars(price)}, and no price is worse.",
    }
    :limited(_, _) if held.positions.is_empty() => Risk {
      title: "Nothing is at risk",
      tone: :calm,
      detail: "With no options, you neither gain nor lose.",
    }
    :limited(_, _) => Risk {
      title: "It can’t lose at expiry",
      tone: :caution,
      detail: "If it can gain too, check the quotes. Real ones rarely give money away.",
    }
  }
}

fn uncovered_puts(held: Ticket) -> Risk? {
  lots = held.uncovered(:put)
  if lots == 0 { return none }
  lowest = try held.positions.map(it => it.quote.strike).min()
  Risk {
    title: "{lots.with_noun("sold put is", "sold puts are")} uncovered",
    tone: :danger,
    detail: "Below {dollars(lowest)}, each $1 fall costs {dollars(lots * held.lot_size * 100)}. "
      + "If the share ends worthless, your result is {money.signed(held.profit_at(0))}.",
  }
}

// Both lines are straight between the landmarks, so the gap is widest at one of them.
fn widest_gap(held: Ticket, work: Work) -> Risk? {
  price = try work.landmarks().min_by(it => -gap_at(held, work.drawn, it).abs())
  gap = gap_at(held, work.drawn, price)
  if gap == 0 { return none }
  Risk {
    title: "Whole lots miss your line",
    tone: :caution,
    detail: "At {dollars(price)} they pay {dollars(gap.abs())} {if gap > 0 { "more" } else { "less" }} "
      + "than you drew. That’s the widest gap among the strikes and your line’s turns.",
  }
}

// Past the last landmark, a rounded slope takes the lines further and further apart.
fn drift(held: Ticket, work: Work, side: Side) -> Risk? {
  landmarks = work.landmarks()
  edge = try (if side == :left { landmarks.first() } else { landmarks.last() })
  (outward, beyond, move) = if side == :left {
    (-1_00, "Below", "fall")
  } else {
    (1_00, "Above", "rise")
  }

  // A line from a corner at $0 can drift by a fraction of a cent, so `change` is scaled by the run.
  Gradient { rise, run } = work.drawn.end_gradient(side)
  change = (held.payoff_at(edge + outward) - held.payoff_at(edge)) * run - rise * outward
  if change == 0 { return none }
  amount = if change.abs() < run {
    "under $0.01"
  } else {
    dollars(divide_rounded(change.abs(), run))
  }

  Risk {
    title: "The {side.name} end drifts from your line",
    tone: :caution,
    detail: "{beyond} {dollars(edge)}, whole lots do {amount} "
      + "{if change > 0 { "better" } else { "worse" }} than your line on each $1 {move}.",
  }
}

fn gap_at(held: Ticket, drawn: Drawing, price: Int) -> Int {
  held.payoff_at(price) - drawn.payoff_at(price)
}

fn early_exercise(held: Ticket) -> Risk? {
  sold = held.positions.sum(it => max(-it.lots, 0))
  if sold == 0 { return none }
  Risk {
    title: "You’ve sold {sold.with_noun("lot", "lots")}",
    tone: :calm,
    detail: "A broker may want collateral, and a buyer may exercise early. The charts show expiry only.",
  }
}

fn spread(held: Ticket) -> Risk? {
  if held.cost_to_unwind() == 0 { return none }
  Risk {
    title: "Backing out costs {dollars(held.cost_to_unwind())}",
    tone: :calm,
    detail: "That’s the gap between the bids and the asks, if you close everything at these quotes.",
  }
}
