// Every price at which a ticket neither gains nor loses.
import ./money
import ./pieces { Piece, covers, height, is_piece_of }
import ./ticket { Ticket, true_profit }

// The profit is `exactly` zero over a range of prices, which may be one price or have no end. If it
// crosses zero between two whole cents, the break-even is `near` the closer of them.
pub type BreakEven = exactly(from: Int, to: Int?) | near(price: Int)

spec fn is_exactly_at(found: BreakEven, price: Int) -> Bool {
  found is :exactly(from, to) and from <= price and price <= (to else price)
}

spec fn is_within_a_cent_above(found: BreakEven, price: Int) -> Bool {
  found is :near(rounded) and price <= rounded <= price + 1
}

spec fn changes_sign(before: Int, after: Int) -> Bool { before < 0 < after or after < 0 < before }

pub spec fn has_exact(all: [BreakEven], price: Int) -> Bool {
  any found in all { is_exactly_at(found, price) }
}

pub spec fn has_near(all: [BreakEven], price: Int) -> Bool {
  any found in all { is_within_a_cent_above(found, price) }
}

pub spec fn crosses_above(ticket: Ticket, price: Int) -> Bool {
  price < Int.max_value()
    and changes_sign(true_profit(ticket, price), true_profit(ticket, price + 1))
}

// The line between two profits crosses zero, and no further from the first than from the second.
spec fn crosses_closer_to(here: Int, there: Int) -> Bool {
  changes_sign(here, there) and here.abs() <= there.abs()
}

pub spec fn is_real(found: BreakEven, ticket: Ticket) -> Bool {
  match found {
    :exactly(from, to) => 0 <= from <= (to else from) and true_profit(ticket, from) == 0
    :near(price) => {
      here = true_profit(ticket, price)
      (price >= 0 and crosses_closer_to(here, true_profit(ticket, price + 1)))
        or (price >= 1 and crosses_closer_to(here, true_profit(ticket, price - 1)))
    }
  }
}

spec fn lowest(found: BreakEven) -> Int {
  match found {
    :exactly(price, _) | :near(price) => price
  }
}

spec fn highest(found: BreakEven) -> Int? {
  match found {
    :exactly(_, to) => to
    :near(price) => price
  }
}

// Only the crossings on the two sides of a sharp peak or dip can be near the same cent.
spec fn comes_before(first: BreakEven, second: BreakEven) -> Bool {
  highest(first) is some(end)
    and if first is :near(_) and second is :near(_) {
      end <= lowest(second)
    } else {
      end < lowest(second)
    }
}

pub spec fn always_gains(ticket: Ticket) -> Bool {
  every price: Int {
    if price >= 0 { true_profit(ticket, price) > 0 }
  }
}

pub spec fn always_loses(ticket: Ticket) -> Bool {
  every price: Int {
    if price >= 0 { true_profit(ticket, price) < 0 }
  }
}

// Returns the break-evens from the lowest price to the highest, each once.
pub fn of(ticket: Ticket) -> List<BreakEven> {
  claim every price: Int {
    has_exact(result, price) == (price >= 0 and true_profit(ticket, price) == 0)
  }

  claim every price: Int {
    if price >= 0 and crosses_above(ticket, price) { has_near(result, price) }
  }

  claim every found in result { is_real(found, ticket) }
  claim every at in 1..result.size { comes_before(result[at - 1], result[at]) }

  claim if result.is_empty() { always_gains(ticket) or always_loses(ticket) }

  line = pieces.of(ticket)
  var all = List<BreakEven>()
  for at, piece in line {
    invariant every price: Int {
      if has_exact(all, price) { price >= 0 and true_profit(ticket, price) == 0 }
    }

    invariant every done in line[..at] {
      every price: Int {
        if covers(done, price) and true_profit(ticket, price) == 0 { has_exact(all, price) }
      }
    }

    invariant every done in line[..at] {
      every price: Int {
        if covers(done, price) and covers(done, price + 1) and crosses_above(ticket, price) {
          has_near(all, price)
        }
      }
    }

    invariant every found in all { is_real(found, ticket) }
    invariant every later in 1..all.size { comes_before(all[later - 1], all[later]) }
    invariant if all.last() is some(last) and at < line.size {
      highest(last) is some(end) and end <= line[at].from
    }

    if of_piece(piece) is some(found) {
      prove is_real(found, ticket) by {
        if found is :near(price) { crossing_is_real(piece, ticket, price) }
      }

      add(edit all, found)
    }
  }

  prove every price: Int {
    if all.is_empty() and price >= 0 {
      (true_profit(ticket, price) > 0) == (true_profit(ticket, 0) > 0)
    }
  } by {
    keeps_its_sign(ticket, price)
  }

  all
}

proof fn keeps_its_sign(ticket: Ticket, up_to: Int) {
  require 0 <= up_to <= Int.max_value()
  require every price: Int {
    if price >= 0 {
      true_profit(ticket, price) != 0 and not crosses_above(ticket, price)
    }
  }

  claim (true_profit(ticket, up_to) > 0) == (true_profit(ticket, 0) > 0)

  if up_to > 0 { keeps_its_sign(ticket, up_to - 1) }
}

spec fn piece_crosses_above(piece: Piece, price: Int) -> Bool {
  covers(piece, price)
    and covers(piece, price + 1)
    and changes_sign(height(piece, price), height(piece, price + 1))
}

spec fn piece_crosses_near(piece: Piece, price: Int) -> Bool {
  here = height(piece, price)
  (covers(piece, price + 1) and crosses_closer_to(here, height(piece, price + 1)))
    or (covers(piece, price - 1) and crosses_closer_to(here, height(piece, price - 1)))
}

proof fn crossing_is_real(piece: Piece, ticket: Ticket, price: Int) {
  require is_piece_of(piece, ticket) and covers(piece, price) and price < Int.max_value()
  require piece_crosses_near(piece, price)
  claim is_real(:near(price), ticket)
}

fn of_piece(piece: Piece) -> BreakEven? {
  claim every price: Int {
    (covers(piece, price) and height(piece, price) == 0)
      == (result is some(found) and is_exactly_at(found, price))
  }

  claim every price: Int {
    if piece_crosses_above(piece, price) {
      result is some(found) and is_within_a_cent_above(found, price)
    }
  }

  claim if result is some(found) and covers(piece, piece.from) {
    covers(piece, lowest(found))
      and (if highest(found) is some(end) {
        lowest(found) <= end and covers(piece, end)
      } else {
        piece.to is none
      })
  }

  claim if result is some(:near(price)) { piece_crosses_near(piece, price) }

  claim if result is some(:near(price)) and 0 <= piece.from <= money.max_price {
    price < Int.max_value()
  }

  if piece.slope == 0 {
    return if piece.profit == 0 { some(:exactly(piece.from, piece.to)) } else { none }
  }

  // The line has `distance` to go to reach zero, and closes it at `rate` for each cent.
  rate = piece.slope.abs()
  distance = if piece.slope > 0 { -piece.profit } else { piece.profit }
  if distance < 0 { return none }
  if piece.to is some(to) and distance > rate * (to - piece.from) { return none }
  crossing = piece.from + money.divide_rounded(distance, rate)
  if piece.at(crossing) == 0 { some(:exactly(crossing, crossing)) } else { some(:near(crossing)) }
}

// Neighboring pieces share an end, so a zero there is found twice.
fn add(edit all: List<BreakEven>, found: BreakEven) {
  claim every price: Int {
    has_exact(all, price) == (has_exact(old all, price) or is_exactly_at(found, price))
  }

  claim every price: Int {
    has_near(all, price) == (has_near(old all, price) or is_within_a_cent_above(found, price))
  }

  claim if (old all).last() is some(last) and joined(last, found) is some(both) {
    all == (old all)[..(old all).size - 1] + [both]
  } else {
    all == old all + [found]
  }

  if all.last() is some(last) and joined(last, found) is some(both) {
    all[all.size - 1] = both
  } else {
    all.push(found)
  }
}

fn joined(first: BreakEven, second: BreakEven) -> BreakEven? {
  (:exactly(start, some(end)), :exactly(from, to)) = (first, second) else return none
  if start <= end and end == from and from <= (to else from) {
    some(:exactly(start, to))
  } else {
    none
  }
}

// The one price of a break-even, or the ends of its range.
pub fn BreakEven.prices(self) -> List<Int> {
  match self {
    :exactly(from, some(to)) if to > from => [from, to]
    :exactly(price, _) | :near(price) => [price]
  }
}
