// What it means for a fit to follow a drawing. The claims in fit.stet hold the code to this.
part of fit

// The slope in lots, once this many of the bends have been passed.
pub spec fn lots_after(fit: Fit, passed: Int) -> Int {
  require 0 <= passed <= fit.bends.size

  fit.left_lots + fit.bends[..passed].sum(bend => bend.lots)
}

// This is the slope, rounded to whole lots.
spec fn is_closest(lots: Int, rise: Int, run: Int, lot_size: Int) -> Bool {
  is_rounded(lots, rise, run * lot_size)
}

spec fn follows_the_ends(fit: Fit, drawn: Drawing) -> Bool {
  (left, right) = (end_stretch(drawn, :left), end_stretch(drawn, :right))
  is_closest(fit.left_lots, left.rise, left.run, fit.lot_size)
    and is_closest(lots_after(fit, fit.bends.size), right.rise, right.run, fit.lot_size)
}

// The fit is no more than `gap` and half a cent from the drawing, at this price.
spec fn is_near(fit: Fit, drawn: Drawing, price: Int, gap: Int) -> Bool {
  is_within(stretch_at(drawn, price), price, fitted_payoff(fit, price), gap)
}

// The fit meets the drawing at one strike. At each other, it misses by no more than half of what
// one lot climbs on the step out to that strike.
spec fn follows_every_strike(fit: Fit, drawn: Drawing, start: Int) -> Bool {
  0 <= start < fit.bends.size
    and is_near(fit, drawn, fit.bends[start].strike, 0)
    and every at in 1..fit.bends.size {
      (lower, upper) = (fit.bends[at - 1].strike, fit.bends[at].strike)
      is_near(
        fit,
        drawn,
        if at > start { upper } else { lower },
        (upper - lower) * fit.lot_size / 2,
      )
    }
}

// A turn moves to its nearest strike. It keeps its height, unless it's outside the strikes.
spec fn moves_to(turn: Turn, target: Target, drawn: Drawing, chain: Chain) -> Bool {
  is_outside = (every quote in chain.quotes { turn.price < quote.strike })
    or every quote in chain.quotes { turn.price > quote.strike }
  is_nearest_strike(chain, turn.price, target.strike)
    and if is_outside {
      is_within(stretch_at(drawn, target.strike), target.strike, target.payoff, 0)
    } else {
      target.payoff == turn.payoff
    }
}

spec fn are_moved(turns: [Turn], moved: [Target], drawn: Drawing, chain: Chain) -> Bool {
  are_turns_of(turns, drawn)
    and moved.size == turns.size
    and every at, turn in turns { moves_to(turn, moved[at], drawn, chain) }
}

// Between two targets, the slope above a strike is the closest to theirs. Past them, it's an end's.
spec fn joins_at(fit: Fit, moved: [Target], strike: Int, lots: Int) -> Bool {
  (if every target in moved { strike < target.strike } { lots == fit.left_lots })
    and (if every target in moved { target.strike <= strike } {
      lots == lots_after(fit, fit.bends.size)
    })
    and every next in 1..moved.size {
      (from, to) = (moved[next - 1], moved[next])
      if from.strike <= strike < to.strike {
        is_closest(lots, to.payoff - from.payoff, to.strike - from.strike, fit.lot_size)
      }
    }
}

spec fn is_closest_to_zero(target: Target, targets: [Target]) -> Bool {
  targets.has(target) and every other in targets { target.payoff.abs() <= other.payoff.abs() }
}

// The fit joins the targets in whole lots, and goes through one that's closest to zero.
spec fn joins(fit: Fit, moved: [Target]) -> Bool {
  (every at, bend in fit.bends { joins_at(fit, moved, bend.strike, lots_after(fit, at + 1)) })
    and (moved.is_empty() or any target in moved {
      is_closest_to_zero(target, moved) and fitted_payoff(fit, target.strike) == target.payoff
    })
}

spec fn follows_each_corner(fit: Fit, drawn: Drawing, chain: Chain) -> Bool {
  any turns: List<Turn> {
    any moved: List<Target> { are_moved(turns, moved, drawn, chain) and joins(fit, moved) }
  }
}

// No lot is traded for a corner that doesn't turn.
spec fn bends_only_for_turns(fit: Fit, drawn: Drawing, chain: Chain) -> Bool {
  every bend in fit.bends {
    bend.lots == 0 or any price: Int {
      turns_at(drawn, price) and is_nearest_strike(chain, price, bend.strike)
    }
  }
}

spec fn never_turns(drawn: Drawing) -> Bool {
  every price: Int { not turns_at(drawn, price) }
}

// The line never turns, or this is the nearest strike to a turn that's closest to zero.
spec fn can_start_at(strike: Int, drawn: Drawing, chain: Chain) -> Bool {
  never_turns(drawn) or any turns: List<Turn> {
    are_turns_of(turns, drawn) and any turn in turns {
      is_nearest_strike(chain, turn.price, strike)
        and every other in turns { turn.payoff.abs() <= other.payoff.abs() }
    }
  }
}

spec fn steers_by_every_strike(fit: Fit, drawn: Drawing, chain: Chain) -> Bool {
  any start, bend in fit.bends {
    can_start_at(bend.strike, drawn, chain) and follows_every_strike(fit, drawn, start)
  }
}

// These are whole lots of what's quoted, and with their cash they pay the drawing at every price.
pub spec fn pays_exactly(held: Ticket, drawn: Drawing, chain: Chain, lot_size: Int) -> Bool {
  is_quoted(held, chain) and held.lot_size == lot_size and every price: Int {
    if price >= 0 { passes_through(drawn, price, true_payoff(held, price)) }
  }
}

pub spec fn pays_the_fit(held: Ticket, fit: Fit) -> Bool {
  every price: Int {
    if price >= 0 { true_payoff(held, price) == fitted_payoff(fit, price) }
  }
}
