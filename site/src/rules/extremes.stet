// The most that a ticket can lose or gain, at any price whatever.
import ./money { max_price }
import ./pieces { Piece, covers, height }
import ./ticket { Ticket, net_lots, net_shares, true_profit, worth }

// A limited extreme has the lowest price at which it's reached. An unlimited one has the price from
// which the line runs away, and its slope from there on.
pub type Extreme = limited(profit: Int, price: Int) | unlimited(from: Int, slope: Int)

// What the profit gains for each cent that the price rises, past any strike that there can be.
pub spec fn final_slope(ticket: Ticket) -> Int {
  true_profit(ticket, max_price + 1) - true_profit(ticket, max_price)
}

pub spec fn loses_without_limit(ticket: Ticket) -> Bool { final_slope(ticket) < 0 }
pub spec fn gains_without_limit(ticket: Ticket) -> Bool { final_slope(ticket) > 0 }

// No price gives less than this one does.
pub spec fn is_worst_at(ticket: Ticket, worst_price: Int) -> Bool {
  worst_price >= 0 and every price: Int {
    if price >= 0 {
      true_profit(ticket, price) >= true_profit(ticket, worst_price)
    }
  }
}

pub spec fn is_best_at(ticket: Ticket, best_price: Int) -> Bool {
  best_price >= 0 and every price: Int {
    if price >= 0 {
      true_profit(ticket, price) <= true_profit(ticket, best_price)
    }
  }
}

pub fn worst(ticket: Ticket) -> Extreme {
  claim (result is :unlimited(_, _)) == loses_without_limit(ticket)

  // Nobody who is told of a limit can lose more than that.
  claim if result is :limited(least, _) {
    every price: Int {
      if price >= 0 { true_profit(ticket, price) >= least }
    }
  }

  claim if result is :limited(least, price) { price >= 0 and true_profit(ticket, price) == least }
  claim if result is :unlimited(from, slope) { slope < 0 and runs_on(ticket, from, slope) }

  line = pieces.of(ticket)
  if line.first_where(piece => piece.to is none and piece.slope < 0) is some(last) {
    return :unlimited(last.from, last.slope)
  }

  lowest = line.min_by(piece => piece.at(piece.low_end())) else panic("a line has a piece")
  prove every piece in line {
    every price: Int {
      if covers(piece, price) { height(piece, price) >= height(piece, piece.low_end()) }
    }
  }

  :limited(lowest.at(lowest.low_end()), lowest.low_end())
}

pub fn best(ticket: Ticket) -> Extreme {
  claim (result is :unlimited(_, _)) == gains_without_limit(ticket)
  claim if result is :limited(most, _) {
    every price: Int {
      if price >= 0 { true_profit(ticket, price) <= most }
    }
  }

  claim if result is :limited(most, price) { price >= 0 and true_profit(ticket, price) == most }
  claim if result is :unlimited(from, slope) { slope > 0 and runs_on(ticket, from, slope) }

  line = pieces.of(ticket)
  if line.first_where(piece => piece.to is none and piece.slope > 0) is some(last) {
    return :unlimited(last.from, last.slope)
  }

  highest = line.max_by(piece => piece.at(piece.high_end())) else panic("a line has a piece")
  prove every piece in line {
    every price: Int {
      if covers(piece, price) { height(piece, price) <= height(piece, piece.high_end()) }
    }
  }

  :limited(highest.at(highest.high_end()), highest.high_end())
}

pub spec fn runs_on(ticket: Ticket, from: Int, slope: Int) -> Bool {
  0 <= from <= max_price and every price: Int {
    if price >= from {
      true_profit(ticket, price) == true_profit(ticket, from) + slope * (price - from)
    }
  }
}

// Only the calls and the shares are left past the strikes, so the loss is unlimited just when some
// are uncovered.
pub proof fn final_slope_is_the_calls_and_shares(held: Ticket) {
  claim final_slope(held) == held.lot_size * (net_shares(held) + net_lots(held.positions, :call))

  prove worth(held.positions, max_price + 1) - worth(held.positions, max_price)
    == net_lots(held.positions, :call)
}
