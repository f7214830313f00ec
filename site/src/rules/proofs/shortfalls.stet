// Why the gaps at the landmarks and the two end slopes tell all: both lines are straight elsewhere.
part of shortfalls

import ../drawing { are_parallel, has_no_jump, is_straight, keeps_its_slope, turns_at }
import ../pieces { is_straight_between_strikes, true_slope }
import ../work { are_landmarks_of }

proof fn is_widest_at_a_landmark(held: Ticket, work: Work, landmarks: [Int], gap: Int) {
  require is_quoted(held, work.chain) and are_landmarks_of(landmarks, work)
  require every price in landmarks { is_close(held, work, price, gap) }
  claim is_never_wider(held, work, gap)

  prove every price: Int {
    if is_among_landmarks(work, price) { is_close(held, work, price, gap) }
  } by {
    if landmarks.find_where(it => it >= price) is some(next) and landmarks[next] != price {
      is_close_between(held, work, landmarks[next - 1], price, landmarks[next], gap)
    }
  }
}

proof fn is_close_between(held: Ticket, work: Work, from: Int, price: Int, to: Int, gap: Int) {
  require is_quoted(held, work.chain) and 0 <= from < price < to <= max_price
  require every other in from + 1..to { not is_landmark(work, other) }
  require is_close(held, work, from, gap) and is_close(held, work, to, gap)
  claim is_close(held, work, price, gap)

  spec stretch = stretch_at(work.drawn, from)
  spec (start, middle, end) =
    (true_payoff(held, from), true_payoff(held, price), true_payoff(held, to))
  prove every it in held.positions { it.quote.strike <= from or to <= it.quote.strike } by {
    prove is_landmark(work, it.quote.strike)
  }

  is_straight_between_strikes(held, from, price)
  is_straight_between_strikes(held, from, to)
  is_straight(work.drawn, from, to, end)
  is_as_close_to_both(stretch, stretch_at(work.drawn, to), to, end, to, end, gap)
  spec rate = held.lot_size * true_slope(held, from) * stretch.run - stretch.rise
  prove excess(stretch, price, middle) == excess(stretch, from, start) + rate * (price - from)
  prove excess(stretch, to, end) == excess(stretch, from, start) + rate * (to - from)
  prove is_within(stretch, price, middle, gap)

  // The drawing is still on that stretch here.
  is_straight(work.drawn, from, price, middle)
  is_as_close_to_both(stretch, stretch_at(work.drawn, price), price, middle, price, middle, gap)
}

proof fn is_as_close_to_both(
  first: Stretch,
  second: Stretch,
  price: Int,
  amount: Int,
  other_price: Int,
  other_amount: Int,
  gap: Int,
) {
  require first.run > 0 and second.run > 0
  require excess(first, price, amount) * second.run
    == excess(second, other_price, other_amount) * first.run
  claim is_within(first, price, amount, gap) == is_within(second, other_price, other_amount, gap)
}

// The slope in lots, past all the strikes on one side.
spec fn end_lots(held: Ticket, side: Side) -> Int {
  ticket.net_shares(held)
    + if side == :left {
      -ticket.net_lots(held.positions, :put)
    } else {
      ticket.net_lots(held.positions, :call)
    }
}

proof fn drifts_steadily(drift: Drift, held: Ticket, work: Work, side: Side) {
  require is_quoted(held, work.chain)
    and is_edge(work, side, drift.edge)
    and 0 < drift.edge <= max_price

  spec (end, outward) = (end_stretch(work.drawn, side), if side == :left { -1_00 } else { 1_00 })

  require drift.run == end.run
  require drift.change
    == (true_payoff(held, drift.edge + outward) - true_payoff(held, drift.edge)) * end.run
      - end.rise * outward

  claim is_drift(drift, held, work, side)

  spec lots = end_lots(held, side)

  prove every it in held.positions {
    if side == :left { drift.edge <= it.quote.strike } else { it.quote.strike <= drift.edge }
  } by {
    prove is_landmark(work, it.quote.strike)
  }

  runs_on_past(held, side, drift.edge, drift.edge + outward)
  prove drift.change == outward * (held.lot_size * lots * end.run - end.rise)
  prove every price: Int {
    if is_past(price, drift.edge, side) {
      outward * gain_on(stretch_at(work.drawn, price), held, price) * drift.run
        == drift.change * stretch_at(work.drawn, price).run
    }
  } by {
    spec stretch = stretch_at(work.drawn, price)
    runs_on_past(held, side, drift.edge, price)
    runs_on_past(held, side, drift.edge, price + 1)
    prove gain_on(stretch, held, price) == held.lot_size * lots * stretch.run - stretch.rise
    ends_in_parallel(work, side, drift.edge, price)
  }
}

proof fn runs_on_past(held: Ticket, side: Side, edge: Int, price: Int) {
  require if side == :left { price <= edge } else { edge <= price }
  require every it in held.positions {
    if side == :left { edge <= it.quote.strike } else { it.quote.strike <= edge }
  }

  spec lots = end_lots(held, side)

  claim true_payoff(held, price) - true_payoff(held, edge) == held.lot_size * lots * (price - edge)

  if side == :left {
    is_straight_between_strikes(held, price, edge)
  } else {
    is_straight_between_strikes(held, edge, price)
  }

  prove if price != edge { true_slope(held, min(price, edge)) == lots }
}

proof fn ends_in_parallel(work: Work, side: Side, edge: Int, price: Int) {
  require is_edge(work, side, edge)
    and is_past(price, edge, side)
    and 0 < edge <= max_price
    and price <= Int.max_value()
  claim are_parallel(stretch_at(work.drawn, price), end_stretch(work.drawn, side))

  spec far = if side == :left { 0 } else { max_price }

  keeps_its_slope(work.drawn, min(price, far), max(price, far))
}

proof fn keeps_its_distance(held: Ticket, work: Work, from: Int, to: Int) {
  require from <= to
    and every price in from..to { gain_on(stretch_at(work.drawn, price), held, price) == 0 }
  claim is_close(held, work, from, 0) == is_close(held, work, to, 0)
  decreases to - from

  if from < to {
    keeps_its_distance(held, work, from, to - 1)
    has_no_jump(work.drawn, to, true_payoff(held, to))
    is_as_close_to_both(
      stretch_at(work.drawn, to - 1),
      stretch_at(work.drawn, to),
      to - 1,
      true_payoff(held, to - 1),
      to,
      true_payoff(held, to),
      0,
    )
  }
}
