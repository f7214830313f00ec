// A ticket's profit as straight pieces, from a price of zero upward without end. The best case, the
// worst case and the break-evens are all read from these, so none depends on what a chart shows.
import ./money
import ./ticket { Position, Ticket, net_shares, option_value, proceeds, true_profit, worth }

// `profit` is the profit at `from`, and `slope` is what it gains for each cent above that. The last
// piece has no `to`.
pub data Piece { from: Int, to: Int?, profit: Int, slope: Int }

pub spec fn covers(piece: Piece, price: Int) -> Bool {
  piece.from <= price and price <= (piece.to else price)
}

pub spec fn height(piece: Piece, price: Int) -> Int {
  piece.profit + piece.slope * (price - piece.from)
}

pub fn Piece.at(self, price: Int) -> Int {
  claim result == height(self, price)

  @profit + @slope * (price - @from)
}

pub fn Piece.low_end(self) -> Int {
  if @slope < 0 { @to else @from } else { @from }
}

pub fn Piece.high_end(self) -> Int {
  if @slope > 0 { @to else @from } else { @from }
}

pub fn of(ticket: Ticket) -> List<Piece> {
  claim every price: Int {
    if price >= 0 {
      any piece in result { covers(piece, price) and covers(piece, price + 1) }
    }
  }

  claim every piece in result { is_piece_of(piece, ticket) }
  claim every piece in result { piece.from <= (piece.to else piece.from) <= money.max_price }
  claim every at in 1..result.size { result[at - 1].to == result[at].from }

  var pieces = List<Piece>(), from = 0
  loop {
    invariant every price in 0..from {
      any piece in pieces { covers(piece, price) and covers(piece, price + 1) }
    }

    next = piece_from(ticket, from)
    pieces.push(next)
    from = next.to else return pieces
  }
}

pub spec fn is_piece_of(piece: Piece, ticket: Ticket) -> Bool {
  0 <= piece.from < (piece.to else piece.from + 1) and every price: Int {
    if covers(piece, price) { height(piece, price) == true_profit(ticket, price) }
  }
}

fn piece_from(ticket: Ticket, from: Int) -> Piece {
  require from >= 0
  claim result.from == from and is_piece_of(result, ticket)
  claim if result.to is some(to) { to <= money.max_price }

  slope = ticket.lot_size * (ticket.share_lots() + lots_above(ticket.positions, from))
  piece = Piece {
    from,
    to: next_strike(ticket.positions, from),
    profit: ticket.profit_at(from),
    slope,
  }

  prove every price: Int {
    if covers(piece, price) { height(piece, price) == true_profit(ticket, price) }
  } by {
    if covers(piece, price) { is_straight_between_strikes(ticket, from, price) }
  }

  piece
}

fn next_strike(positions: [Position], above: Int) -> Int? {
  claim if result is some(next) { above < next <= money.max_price }
  claim every it in positions {
    it.quote.strike <= above or result is some(next) and next <= it.quote.strike
  }

  positions.map(it => Int(it.quote.strike)).filter(strike => strike > above).min()
}

// Just above a price, the calls at or below it are gaining and the puts above it are losing.
spec fn option_slope(position: Position, price: Int) -> Int {
  position.lots * (option_value(position.quote, price + 1) - option_value(position.quote, price))
}

spec fn options_slope(positions: [Position], price: Int) -> Int {
  positions.sum(it => option_slope(it, price))
}

// The slope in lots. Shares add theirs at every price.
pub spec fn true_slope(ticket: Ticket, price: Int) -> Int {
  net_shares(ticket) + options_slope(ticket.positions, price)
}

fn lots_above(positions: [Position], price: Int) -> Int {
  claim result == options_slope(positions, price)

  positions.sum(it => match it.quote.kind {
    :call => if price >= it.quote.strike { it.lots } else { 0 }
    :put => if price < it.quote.strike { -it.lots } else { 0 }
  })
}

pub proof fn is_straight_between_strikes(ticket: Ticket, from: Int, to: Int) {
  require from <= to
  require every it in ticket.positions { it.quote.strike <= from or to <= it.quote.strike }
  claim proceeds(ticket, to)
    == proceeds(ticket, from) + ticket.lot_size * true_slope(ticket, from) * (to - from)

  options_are_straight(ticket.positions, from, to)
}

proof fn options_are_straight(positions: [Position], from: Int, to: Int) {
  require from <= to
  require every it in positions { it.quote.strike <= from or to <= it.quote.strike }
  claim worth(positions, to)
    == worth(positions, from) + options_slope(positions, from) * (to - from)

  if positions.last() is some(last) {
    rest = positions[..positions.size - 1]
    options_are_straight(rest, from, to)
    prove last.lots * option_value(last.quote, to)
      == last.lots * option_value(last.quote, from) + option_slope(last, from) * (to - from)
  }
}
