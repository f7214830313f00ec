import ./money { Price }
import ./quotes { Kind, Quote }
import ./ticket { Position, Ticket }

pub fn position(lots: Int, kind: Kind, strike: Price, bid: Price, ask: Price) -> Position {
  Position { quote: Quote { kind, strike, bid, ask }, lots }
}

pub fn ticket_of(positions: [Position]) -> Ticket { Ticket { positions, lot_size: 100 } }
