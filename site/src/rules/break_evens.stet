// Every price at which a ticket neither gains nor loses.
import ./money
import ./pieces { Piece, covers, height, is_piece_of }
import ./ticket { Ticket, true_profit }

// The profit is `exactly` zero over a range of prices, which may be one price or have no end. If it
// crosses zero between two whole cents, the break-even is `near` the closer of them.
pub type BreakEven = exactly(from: Int, to: Int?) | near(price: Int)

spec fn is_exactly_at(found: BreakEven, price: Int) -> Bool {
  found is :exactly(from, to) and from <= price and price <= (to else price)
}

spec fn is_within_a_cent_above(found: BreakEven, price: Int) -> Bool {
  found is :near(rounded) and price <= rounded <= price + 1
}

spec fn changes_sign(before: Int, after: Int) -> Bool { before < 0 < after or after < 0 < before }

spec fn has_exact(all: [BreakEven], price: Int) -> Bool {
  any found in all { is_exactly_at(found, price) }
}

spec fn has_near(all: [BreakEven], price: Int) -> Bool {
  any found in all { is_within_a_cent_above(found, price) }
}

spec fn crosses_above(ticket: Ticket, price: Int) -> Bool {
  price < Int.max_value()
    and changes_sign(true_profit(ticket, price), true_profit(ticket, price + 1))
}

// Returns the break-evens from the lowest price to the highest, each once.
pub fn of(ticket: Ticket) -> List<BreakEven> {
  claim every price: Int {
    has_exact(result, price) == (price >= 0 and true_profit(ticket, price) == 0)
  }

  claim every price: Int {
    if price >= 0 and crosses_above(ticket, price) { has_near(result, price) }
  }

  line = pieces.of(ticket)
  var all = List<BreakEven>()
  for at, piece in line {
    invariant every price: Int {
      if has_exact(all, price) { price >= 0 and true_profit(ticket, price) == 0 }
    }

    invariant every done in line[..at] {
      every price: Int {
        if covers(done, price) and true_profit(ticket, price) == 0 { has_exact(all, price) }
      }
    }

    invariant every done in line[..at] {
      every price: Int {
        if covers(done, price) and covers(done, price + 1) and crosses_above(ticket, price) {
          has_near(all, price)
        }
      }
    }

    if of_piece(piece) is some(found) { add(edit all, found) }
  }

  all
}

spec fn piece_crosses_above(piece: Piece, price: Int) -> Bool {
  covers(piece, price)
    and covers(piece, price + 1)
    and changes_sign(height(piece, price), height(piece, price + 1))
}

fn of_piece(piece: Piece) -> BreakEven? {
  claim every price: Int {
    (covers(piece, price) and height(piece, price) == 0)
      == (result is some(found) and is_exactly_at(found, price))
  }

  claim every price: Int {
    if piece_crosses_above(piece, price) {
      result is some(found) and is_within_a_cent_above(found, price)
    }
  }

  if piece.slope == 0 {
    return if piece.profit == 0 { some(:exactly(piece.from, piece.to)) } else { none }
  }

  // The line has `distance` to go to reach zero, and closes it at `rate` for each cent.
  rate = piece.slope.abs()
  distance = if piece.slope > 0 { -piece.profit } else { piece.profit }
  if distance < 0 { return none }
  if piece.to is some(to) and distance > rate * (to - piece.from) { return none }
  crossing = piece.from + money.divide_rounded(distance, rate)
  if piece.at(crossing) == 0 { some(:exactly(crossing, crossing)) } else { some(:near(crossing)) }
}

// Neighboring pieces share an end, so a zero there is found twice.
fn add(edit all: List<BreakEven>, found: BreakEven) {
  claim every price: Int {
    has_exact(all, price) == (has_exact(old all, price) or is_exactly_at(found, price))
  }

  claim every price: Int {
    has_near(all, price) == (has_near(old all, price) or is_within_a_cent_above(found, price))
  }

  if all.last() is some(last) and joined(last, found) is some(both) {
    all[all.size - 1] = both
  } else {
    all.push(found)
  }
}

fn joined(first: BreakEven, second: BreakEven) -> BreakEven? {
  (:exactly(start, some(end)), :exactly(from, to)) = (first, second) else return none
  if start <= end and end == from and from <= (to else from) {
    some(:exactly(start, to))
  } else {
    none
  }
}

// The one price of a break-even, or the ends of its range.
pub fn BreakEven.prices(self) -> List<Int> {
  match self {
    :exactly(from, some(to)) if to > from => [from, to]
    :exactly(price, _) | :near(price) => [price]
  }
}
