// Every price at which a ticket neither gains nor loses.
import ./money
import ./pieces { Piece, covers, height, is_piece_of }
import ./ticket { Ticket, true_profit }

// The profit is `exactly` zero over a range of prices, which may be one price or have no end. If it
// crosses zero between two whole cents, the break-even is `near` the closer of them.
pub type BreakEven = exactly(from: Int, to: Int?) | near(price: Int)

spec fn is_exactly_at(found: BreakEven, price: Int) -> Bool {
  found is :exactly(from, to) and from <= price and price <= (to else price)
}

spec fn is_within_a_cent_above(found: BreakEven, price: Int) -> Bool {
  found is :near(rounded) and price <= rounded <= price + 1
}

spec fn changes_sign(before: Int, after: Int) -> Bool { before < 0 < after or after < 0 < before }

// Returns the break-evens from the lowest price to the highest, each once.
pub fn of(ticket: Ticket) -> List<BreakEven> { joined(of_each_piece(ticket)) }

fn of_each_piece(ticket: Ticket) -> List<BreakEven> {
  claim every price: Int {
    if price >= 0 and true_profit(ticket, price) == 0 {
      any found in result { is_exactly_at(found, price) }
    }
  }

  claim every price: Int {
    if price >= 0 and changes_sign(true_profit(ticket, price), true_profit(ticket, price + 1)) {
      any found in result { is_within_a_cent_above(found, price) }
    }
  }

  pieces.of(ticket).filter_map(piece => of_piece(piece))
}

fn of_piece(piece: Piece) -> BreakEven? {
  claim every price: Int {
    if covers(piece, price) and height(piece, price) == 0 {
      result is some(found) and is_exactly_at(found, price)
    }
  }

  claim every price: Int {
    if covers(piece, price)
        and covers(piece, price + 1)
        and changes_sign(height(piece, price), height(piece, price + 1)) {
      result is some(found) and is_within_a_cent_above(found, price)
    }
  }

  if piece.slope == 0 {
    return if piece.profit == 0 { some(:exactly(piece.from, piece.to)) } else { none }
  }

  // The line has `distance` to go to reach zero, and closes it at `rate` for each cent.
  rate = piece.slope.abs()
  distance = if piece.slope > 0 { -piece.profit } else { piece.profit }
  if distance < 0 { return none }
  if piece.to is some(to) and distance > rate * (to - piece.from) { return none }
  crossing = piece.from + money.divide_rounded(distance, rate)
  if piece.at(crossing) == 0 { some(:exactly(crossing, crossing)) } else { some(:near(crossing)) }
}

// Neighboring pieces share an end, so a zero there is found twice.
fn joined(all: [BreakEven]) -> List<BreakEven> {
  var kept = List<BreakEven>()
  for found in all {
    if found is :exactly(from, to) and kept.last() is some(:exactly(start, end)) and end == from {
      kept[kept.size - 1] = :exactly(start, to)
    } else {
      kept.push(found)
    }
  }

  kept
}

// The one price of a break-even, or the ends of its range.
pub fn BreakEven.prices(self) -> List<Int> {
  match self {
    :exactly(from, some(to)) if to > from => [from, to]
    :exactly(price, _) | :near(price) => [price]
  }
}
