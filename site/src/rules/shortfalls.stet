// Where the positions fall short of the drawing: the widest gap, and the drift of each end.
import ./drawing {
  Gradient, Side, Stretch, end_stretch, excess, is_within, passes_through, stretch_at,
}
import ./fit { pays_exactly }
import ./money { max_price }
import ./ticket { Ticket, is_quoted, true_payoff }
import ./work { Work, is_landmark }

part proofs/shortfalls

// At this price the positions pay `amount` more than was drawn, or less if it's negative.
pub data Gap { price: Int, amount: Int }

// On each $1 outward from `edge`, the positions gain `change / run` on the drawing. That's a
// fraction, since a line from a corner at $0 can drift by less than a cent. With rows left out,
// `change` may be too large for an Int, though the fraction isn't.
pub data Drift { edge: Int, change: i128, run: Int }

// The gain or the loss on each $1, to the nearest cent.
pub fn Drift.size(self) -> Int {
  require @run > 0
  claim money.is_rounded(result, max(@change, -@change), @run)

  Int((@change.abs() + @run / 2) / @run)
}

// At this price, the positions are no more than `gap` and half a cent from the drawing.
pub spec fn is_close(held: Ticket, work: Work, price: Int, gap: Int) -> Bool {
  is_within(stretch_at(work.drawn, price), price, true_payoff(held, price), gap)
}

pub spec fn is_always_close(held: Ticket, work: Work) -> Bool {
  every price: Int {
    if price >= 0 { is_close(held, work, price, 0) }
  }
}

spec fn is_among_landmarks(work: Work, price: Int) -> Bool {
  (any low: Int { is_landmark(work, low) and low <= price })
    and any high: Int { is_landmark(work, high) and price <= high }
}

pub spec fn is_never_wider(held: Ticket, work: Work, gap: Int) -> Bool {
  every price: Int {
    if is_among_landmarks(work, price) { is_close(held, work, price, gap) }
  }
}

// The gap is right to the nearest cent, and no price between the outer landmarks has a wider one.
pub spec fn is_widest(gap: Gap, held: Ticket, work: Work) -> Bool {
  drawn_amount = true_payoff(held, gap.price) - gap.amount
  gap.amount != 0
    and is_landmark(work, gap.price)
    and is_within(stretch_at(work.drawn, gap.price), gap.price, drawn_amount, 0)
    and is_never_wider(held, work, gap.amount.abs())
}

// Both lines are straight between the landmarks, so the gap is widest at one of them.
pub fn widest_gap(held: Ticket, work: Work) -> Gap? {
  claim if is_quoted(held, work.chain) {
    if result is some(gap) { is_widest(gap, held, work) } else { is_never_wider(held, work, 0) }
  }

  landmarks = work.landmarks()
  gaps = landmarks.map(price => Gap {
    price,
    amount: held.payoff_at(price) - work.drawn.payoff_at(price),
  })

  widest = try gaps.max_by(gap => gap.amount.abs())
  prove every at, price in landmarks { is_close(held, work, price, widest.amount.abs()) } by {
    drawing.gaps_add_up(
      stretch_at(work.drawn, price),
      price,
      true_payoff(held, price) - gaps[at].amount,
      true_payoff(held, price),
      widest.amount.abs(),
    )
  }

  prove if is_quoted(held, work.chain) { is_never_wider(held, work, widest.amount.abs()) } by {
    is_widest_at_a_landmark(held, work, landmarks, widest.amount.abs())
  }

  if widest.amount == 0 { none } else { widest }
}

// What the positions gain on a stretch as the price rises by a cent, times the stretch's run.
spec fn gain_on(stretch: Stretch, held: Ticket, price: Int) -> Int {
  excess(stretch, price + 1, true_payoff(held, price + 1))
    - excess(stretch, price, true_payoff(held, price))
}

// At each cent past the edge, the positions gain on the drawing at the rate that's given.
pub spec fn is_drift(drift: Drift, held: Ticket, work: Work, side: Side) -> Bool {
  outward = if side == :left { -1_00 } else { 1_00 }
  drift.run > 0 and is_edge(work, side, drift.edge) and every price: Int {
    stretch = stretch_at(work.drawn, price)
    if is_past(price, drift.edge, side) {
      outward * gain_on(stretch, held, price) * drift.run == drift.change * stretch.run
    }
  }
}

spec fn is_edge(work: Work, side: Side, edge: Int) -> Bool {
  is_landmark(work, edge) and every other: Int {
    if is_landmark(work, other) {
      if side == :left { edge <= other } else { other <= edge }
    }
  }
}

// The cent from this price up lies past the edge.
spec fn is_past(price: Int, edge: Int, side: Side) -> Bool {
  if side == :left { 0 <= price < edge } else { edge <= price }
}

// Past the last landmark, a rounded slope takes the lines further and further apart.
pub fn drift(held: Ticket, work: Work, side: Side) -> Drift {
  claim if is_quoted(held, work.chain) { is_drift(result, held, work, side) }

  landmarks = work.landmarks()
  (edge, outward) = if side == :left {
    (landmarks[0], -1_00)
  } else {
    (landmarks[landmarks.size - 1], 1_00)
  }

  Gradient { rise, run } = work.drawn.end_gradient(side)
  change = i128(held.payoff_at(edge + outward) - held.payoff_at(edge)) * run - rise * outward
  found = Drift { edge, change, run }
  prove if is_quoted(held, work.chain) { is_drift(found, held, work, side) } by {
    drifts_steadily(found, held, work, side)
  }

  found
}

// With no gap and no drift, the positions are within half a cent of the drawing at every price.
pub proof fn nothing_is_missed(held: Ticket, work: Work, left: Drift, right: Drift) {
  require is_never_wider(held, work, 0)
  require is_drift(left, held, work, :left) and left.change == 0
  require is_drift(right, held, work, :right) and right.change == 0
  claim every price: Int {
    if price >= 0 { is_close(held, work, price, 0) }
  } by {
    if price < left.edge {
      prove is_close(held, work, left.edge, 0)
      keeps_its_distance(held, work, price, left.edge)
    } else if price > right.edge {
      keeps_its_distance(held, work, right.edge, price)
    }
  }
}

// Positions that pay the drawing exactly have no gap and no drift.
pub proof fn exact_has_no_gap(held: Ticket, work: Work, gap: Gap) {
  require pays_exactly(held, work.drawn, work.chain, held.lot_size)
  claim not is_widest(gap, held, work)
}

pub proof fn exact_has_no_drift(held: Ticket, work: Work, side: Side, drift: Drift) {
  require pays_exactly(held, work.drawn, work.chain, held.lot_size)
    and is_drift(drift, held, work, side)
  claim drift.change == 0

  spec price = if side == :left { 0 } else { drift.edge }
  prove 0 < drift.edge <= max_price and is_past(price, drift.edge, side)
  prove passes_through(work.drawn, price, true_payoff(held, price))
  prove passes_through(work.drawn, price + 1, true_payoff(held, price + 1))
  drawing.has_no_jump(work.drawn, price + 1, true_payoff(held, price + 1))
  prove gain_on(stretch_at(work.drawn, price), held, price) == 0
}
