// The most that a ticket can lose or gain, at any price whatever.
import ./pieces { Piece, covers, height }
import ./ticket { Ticket, true_profit }

// A limited extreme has the lowest price at which it's reached. An unlimited one has the price from
// which the line runs away, and its slope from there on.
pub type Extreme = limited(profit: Int, price: Int) | unlimited(from: Int, slope: Int)

pub fn worst(ticket: Ticket) -> Extreme {
  // Nobody who is told of a limit can lose more than that.
  claim if result is :limited(least, _) {
    every price: Int {
      if price >= 0 { true_profit(ticket, price) >= least }
    }
  }

  claim if result is :limited(least, price) { price >= 0 and true_profit(ticket, price) == least }
  claim if result is :unlimited(from, slope) { slope < 0 and runs_on(ticket, from, slope) }

  line = pieces.of(ticket)
  if line.first_where(piece => piece.to is none and piece.slope < 0) is some(last) {
    return :unlimited(last.from, last.slope)
  }

  lowest = line.min_by(piece => piece.at(piece.low_end())) else panic("a line has a piece")
  prove every piece in line {
    every price: Int {
      if covers(piece, price) { height(piece, price) >= height(piece, piece.low_end()) }
    }
  }

  :limited(lowest.at(lowest.low_end()), lowest.low_end())
}

pub fn best(ticket: Ticket) -> Extreme {
  claim if result is :limited(most, _) {
    every price: Int {
      if price >= 0 { true_profit(ticket, price) <= most }
    }
  }

  claim if result is :limited(most, price) { price >= 0 and true_profit(ticket, price) == most }
  claim if result is :unlimited(from, slope) { slope > 0 and runs_on(ticket, from, slope) }

  line = pieces.of(ticket)
  if line.first_where(piece => piece.to is none and piece.slope > 0) is some(last) {
    return :unlimited(last.from, last.slope)
  }

  highest = line.max_by(piece => piece.at(piece.high_end())) else panic("a line has a piece")
  prove every piece in line {
    every price: Int {
      if covers(piece, price) { height(piece, price) <= height(piece, piece.high_end()) }
    }
  }

  :limited(highest.at(highest.high_end()), highest.high_end())
}

pub spec fn runs_on(ticket: Ticket, from: Int, slope: Int) -> Bool {
  every price: Int {
    if price >= from {
      true_profit(ticket, price) == true_profit(ticket, from) + slope * (price - from)
    }
  }
}
