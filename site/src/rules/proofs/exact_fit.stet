// Why a line that some positions pay exactly comes through the rounding unchanged. Its turns are
// all at their strikes and its slopes are all in whole lots, so there's nothing to round.
part of fit

import ../drawing { Corner, excess, has_no_jump }
import ../money { max_price }
import ../pieces { is_straight_between_strikes, true_slope }
import ../quotes { has_strike }

spec fn has_the_slopes_of(fit: Fit, held: Ticket) -> Bool {
  fit.left_lots == true_slope(held, 0)
    and every at, bend in fit.bends { lots_after(fit, at + 1) == true_slope(held, bend.strike) }
}

spec fn is_a_fit_for(fit: Fit, held: Ticket, drawn: Drawing, chain: Chain) -> Bool {
  is_on_strikes(fit, chain)
    and follows_the_ends(fit, drawn)
    and pays_exactly(held, drawn, chain, fit.lot_size)
}

proof fn is_exact(fit: Fit, held: Ticket, drawn: Drawing, chain: Chain, today: Int) {
  require is_a_fit_for(fit, held, drawn, chain)
  require has_strike(chain, today) and if never_turns(drawn) { is_near(fit, drawn, today, 0) }
  require follows_each_corner(fit, drawn, chain)
    or any start: Int { follows_every_strike(fit, drawn, start) }
  claim pays_the_fit(held, fit)

  prove every start: Int {
    if follows_every_strike(fit, drawn, start) { pays_the_fit(held, fit) }
  } by {
    is_exact_at_every_strike(fit, held, drawn, chain, start)
  }

  prove every turns: List<Turn> {
    every moved: List<Target> {
      if are_moved(turns, moved, drawn, chain) and joins(fit, moved) { pays_the_fit(held, fit) }
    }
  } by {
    is_exact_at_each_corner(fit, held, drawn, chain, turns, moved, today)
  }
}

proof fn is_exact_at_every_strike(
  fit: Fit,
  held: Ticket,
  drawn: Drawing,
  chain: Chain,
  start: Int,
) {
  require is_a_fit_for(fit, held, drawn, chain) and follows_every_strike(fit, drawn, start)
  claim pays_the_fit(held, fit)

  ends_are_exact(fit, held, drawn, chain)
  prove every at in 0..fit.bends.size { meets(fit, held, fit.bends[at].strike) } by {
    meets_at_strike(fit, held, drawn, chain, start, at)
  }

  prove every at, bend in fit.bends {
    lots_after(fit, at + 1) == true_slope(held, bend.strike)
  } by {
    if at + 1 < fit.bends.size {
      prove meets(fit, held, bend.strike) and meets(fit, held, fit.bends[at + 1].strike)
      gap_on_a_step(fit, held, chain, at + 1)
    } else {
      last_bend_is_the_highest(fit, held, chain)
      same_slope_between_strikes(held, bend.strike, max_price)
    }
  }

  same_slopes_pay_the_same(fit, held, chain, fit.bends[start].strike)
}

proof fn last_bend_is_the_highest(fit: Fit, held: Ticket, chain: Chain) {
  require is_on_strikes(fit, chain) and is_quoted(held, chain) and not fit.bends.is_empty()

  spec highest = fit.bends[fit.bends.size - 1].strike
  claim highest <= max_price and every it in held.positions { it.quote.strike <= highest }
}

spec fn gap_at(fit: Fit, held: Ticket, price: Int) -> Int {
  fitted_payoff(fit, price) - true_payoff(held, price)
}

spec fn meets(fit: Fit, held: Ticket, price: Int) -> Bool { gap_at(fit, held, price) == 0 }

// From one strike to the next, the gap changes by whole lots. So a miss of half a lot is no miss.
proof fn meets_at_strike(
  fit: Fit,
  held: Ticket,
  drawn: Drawing,
  chain: Chain,
  start: Int,
  at: Int,
) {
  require is_a_fit_for(fit, held, drawn, chain) and follows_every_strike(fit, drawn, start)
  require 0 <= at < fit.bends.size
  claim meets(fit, held, fit.bends[at].strike)
  decreases (at - start).abs()

  spec strike = fit.bends[at].strike
  prove 0 < strike <= max_price
  if at == start {
    near_bounds_the_gap(fit, held, drawn, chain, strike, 0)
  } else {
    spec upper = if at > start { at } else { at + 1 }
    spec one_lot = (fit.bends[upper].strike - fit.bends[upper - 1].strike) * fit.lot_size
    meets_at_strike(fit, held, drawn, chain, start, if at > start { at - 1 } else { at + 1 })
    near_bounds_the_gap(fit, held, drawn, chain, strike, one_lot / 2)
    gap_on_a_step(fit, held, chain, upper)
    spec extra_lots = lots_after(fit, upper) - true_slope(held, fit.bends[upper - 1].strike)
    prove (extra_lots * one_lot).abs() <= one_lot / 2
    prove extra_lots == 0
  }
}

proof fn near_bounds_the_gap(
  fit: Fit,
  held: Ticket,
  drawn: Drawing,
  chain: Chain,
  price: Int,
  gap: Int,
) {
  require pays_exactly(held, drawn, chain, fit.lot_size)
    and 0 <= price <= max_price
    and is_near(fit, drawn, price, gap)
  claim gap_at(fit, held, price).abs() <= gap

  prove passes_through(drawn, price, true_payoff(held, price))
}

proof fn gap_on_a_step(fit: Fit, held: Ticket, chain: Chain, upper: Int) {
  require is_on_strikes(fit, chain)
    and is_quoted(held, chain)
    and held.lot_size == fit.lot_size
    and 0 < upper < fit.bends.size

  spec (from, to) = (fit.bends[upper - 1].strike, fit.bends[upper].strike)
  claim from < to
  claim gap_at(fit, held, to) - gap_at(fit, held, from)
    == (lots_after(fit, upper) - true_slope(held, from)) * ((to - from) * fit.lot_size)

  is_straight_between_bends(fit, upper, from, to)
  is_straight_between_strikes(held, from, to)
}

proof fn is_exact_at_each_corner(
  fit: Fit,
  held: Ticket,
  drawn: Drawing,
  chain: Chain,
  turns: [Turn],
  moved: [Target],
  today: Int,
) {
  require is_a_fit_for(fit, held, drawn, chain)
    and are_moved(turns, moved, drawn, chain)
    and joins(fit, moved)
  require has_strike(chain, today) and if never_turns(drawn) { is_near(fit, drawn, today, 0) }
  claim pays_the_fit(held, fit)

  prove every at, turn in turns {
    moved[at].strike == turn.price
      and moved[at].payoff == true_payoff(held, turn.price)
      and 0 < turn.price <= max_price
  } by {
    stays_put(turn, moved[at], held, drawn, chain)
  }

  ends_are_exact(fit, held, drawn, chain)
  prove every at, bend in fit.bends {
    lots_after(fit, at + 1) == true_slope(held, bend.strike)
  } by {
    joins_exactly(fit, held, drawn, chain, moved, bend.strike, lots_after(fit, at + 1))
  }

  if moved.first_where(it => fitted_payoff(fit, it.strike) == it.payoff) is some(pinned) {
    same_slopes_pay_the_same(fit, held, chain, pinned.strike)
  } else {
    near_bounds_the_gap(fit, held, drawn, chain, today, 0)
    same_slopes_pay_the_same(fit, held, chain, today)
  }
}

proof fn stays_put(turn: Turn, target: Target, held: Ticket, drawn: Drawing, chain: Chain) {
  require pays_exactly(held, drawn, chain, held.lot_size) and moves_to(turn, target, drawn, chain)
  require turns_at(drawn, turn.price) and passes_through(drawn, turn.price, turn.payoff)
  claim target.strike == turn.price
    and target.payoff == true_payoff(held, turn.price)
    and 0 < turn.price <= max_price

  turns_with_the_positions(held, drawn, chain, turn.price)
  if every it in held.positions { it.quote.strike != turn.price } {
    same_slope_between_strikes(held, turn.price - 1, turn.price)
  }

  prove has_strike(chain, turn.price)
  prove passes_through(drawn, turn.price, true_payoff(held, turn.price))
}

proof fn joins_exactly(
  fit: Fit,
  held: Ticket,
  drawn: Drawing,
  chain: Chain,
  moved: [Target],
  strike: Int,
  lots: Int,
) {
  require pays_exactly(held, drawn, chain, fit.lot_size) and 0 <= strike <= max_price
  require are_in_order(moved) and joins_at(fit, moved, strike, lots)
  require every target in moved {
    0 < target.strike <= max_price and target.payoff == true_payoff(held, target.strike)
  }

  require every price in 1..=max_price {
    if turns_at(drawn, price) {
      any target in moved { target.strike == price }
    }
  }

  require fit.left_lots == true_slope(held, 0)
  require lots_after(fit, fit.bends.size) == true_slope(held, max_price)
  claim lots == true_slope(held, strike)

  if every target in moved { strike < target.strike } {
    is_straight_between_turns(held, drawn, chain, 0, strike)
  } else if every target in moved { target.strike <= strike } {
    is_straight_between_turns(held, drawn, chain, strike, max_price)
  } else {
    prove every next in 1..moved.size {
      if moved[next - 1].strike <= strike < moved[next].strike { lots == true_slope(held, strike) }
    } by {
      spec (from, to) = (moved[next - 1], moved[next])
      is_straight_between_turns(held, drawn, chain, from.strike, strike)
      is_straight_between_turns(held, drawn, chain, from.strike, to.strike - 1)
      whole_lots_need_no_rounding(
        lots,
        true_slope(held, strike),
        to.payoff - from.payoff,
        to.strike - from.strike,
        fit.lot_size,
      )
    }
  }
}

proof fn is_straight_between_turns(held: Ticket, drawn: Drawing, chain: Chain, from: Int, to: Int) {
  require pays_exactly(held, drawn, chain, held.lot_size) and 0 <= from <= to <= max_price
  require every price in from + 1..=to { not turns_at(drawn, price) }

  spec lots = true_slope(held, from)
  claim true_slope(held, to) == lots
  claim true_payoff(held, to + 1) - true_payoff(held, from)
    == lots * (to + 1 - from) * held.lot_size

  decreases to - from

  is_straight_between_strikes(held, to, to + 1)
  if from < to {
    is_straight_between_turns(held, drawn, chain, from, to - 1)
    turns_with_the_positions(held, drawn, chain, to)
  }
}

proof fn turns_with_the_positions(held: Ticket, drawn: Drawing, chain: Chain, price: Int) {
  require pays_exactly(held, drawn, chain, held.lot_size) and 0 < price <= max_price
  claim turns_at(drawn, price) == (true_slope(held, price - 1) != true_slope(held, price))

  // The two have the same slope on each side of the price.
  slopes_with_the_positions(held, drawn, chain, price - 1)
  slopes_with_the_positions(held, drawn, chain, price)
}

proof fn slopes_with_the_positions(held: Ticket, drawn: Drawing, chain: Chain, price: Int) {
  require pays_exactly(held, drawn, chain, held.lot_size) and 0 <= price <= max_price

  spec stretch = stretch_at(drawn, price)
  claim stretch.rise == true_slope(held, price) * stretch.run * held.lot_size

  prove passes_through(drawn, price, true_payoff(held, price))
  prove passes_through(drawn, price + 1, true_payoff(held, price + 1))
  has_no_jump(drawn, price + 1, true_payoff(held, price + 1))
  prove excess(stretch, price + 1, true_payoff(held, price + 1)) == 0
  is_straight_between_strikes(held, price, price + 1)
}

proof fn ends_are_exact(fit: Fit, held: Ticket, drawn: Drawing, chain: Chain) {
  require is_a_fit_for(fit, held, drawn, chain)
  claim fit.left_lots == true_slope(held, 0)
  claim lots_after(fit, fit.bends.size) == true_slope(held, max_price)

  spec (left, right) = (end_stretch(drawn, :left), end_stretch(drawn, :right))

  // Each end of the drawing slopes by whole lots, since the positions do.
  slopes_with_the_positions(held, drawn, chain, 0)
  whole_lots_need_no_rounding(fit.left_lots, true_slope(held, 0), left.rise, left.run, fit.lot_size)

  // The right end is the same.
  slopes_with_the_positions(held, drawn, chain, max_price)
  whole_lots_need_no_rounding(
    lots_after(fit, fit.bends.size),
    true_slope(held, max_price),
    right.rise,
    right.run,
    fit.lot_size,
  )
}

proof fn whole_lots_need_no_rounding(rounded: Int, lots: Int, rise: Int, run: Int, lot_size: Int) {
  require run > 0
    and lot_size > 0
    and rise == lots * run * lot_size
    and is_closest(rounded, rise, run, lot_size)
  claim rounded == lots
}

proof fn same_slope_between_strikes(held: Ticket, from: Int, to: Int) {
  require from <= to
    and every it in held.positions { it.quote.strike <= from or to < it.quote.strike }
  claim true_slope(held, from) == true_slope(held, to)
}

proof fn same_slopes_pay_the_same(fit: Fit, held: Ticket, chain: Chain, pinned: Int) {
  require is_on_strikes(fit, chain) and is_quoted(held, chain) and held.lot_size == fit.lot_size
  require has_the_slopes_of(fit, held) and pinned >= 0 and meets(fit, held, pinned)
  claim pays_the_fit(held, fit)

  gap_stays_the_same(fit, held, chain, pinned)

  // The gap is zero where the fit is pinned, and it's the same everywhere.
  prove every price: Int {
    if price >= 0 { meets(fit, held, price) }
  } by {
    gap_stays_the_same(fit, held, chain, price)
  }
}

proof fn gap_stays_the_same(fit: Fit, held: Ticket, chain: Chain, price: Int) {
  require is_on_strikes(fit, chain) and is_quoted(held, chain) and held.lot_size == fit.lot_size
  require has_the_slopes_of(fit, held) and price >= 0
  claim gap_at(fit, held, price) == gap_at(fit, held, 0)
  decreases price

  if price > 0 {
    gap_stays_the_same(fit, held, chain, price - 1)
    spec passed = fit.bends.find_where(bend => bend.strike >= price) else fit.bends.size
    spec from = if passed == 0 { 0 } else { fit.bends[passed - 1].strike }
    prove every at, bend in fit.bends {
      if at < passed { bend.strike <= from < price } else { price <= bend.strike }
    }

    is_straight_between_bends(fit, passed, price - 1, price)
    same_slope_between_strikes(held, from, price - 1)
    is_straight_between_strikes(held, price - 1, price)
  }
}

// The claims that begin "if any positions pay the line exactly" do apply to something. This is the
// put from $0 that was once built as four, with any slope on its hidden left end.
pub proof fn a_put_from_zero_can_be_paid(drawn: Drawing, held: Ticket, chain: Chain) {
  require drawn.corners
      == [Corner { price: 0, payoff: 10_000_00 }, Corner { price: 100_00, payoff: 0 }]
    and drawn.right_slope == 0
  require is_quoted(held, chain) and held.lot_size == 100 and held.cash == 0 and held.shares is none
  require held.positions is [put]
    and put.lots == 1
    and put.quote.kind == :put
    and put.quote.strike == 100_00
  claim pays_exactly(held, drawn, chain, 100)
}
