import ./helpers { position, ticket_of, with_shares }

fn ratio_spread() -> Ticket {
  ticket_of([position(1, :call, 95_00, 7_10, 7_30), position(-3, :call, 105_00, 2_00, 2_25)])
}

test "purchases cost the ask, and sales bring in the bid" {
  expect ratio_spread().positions.map(it => it.cost(100)) == [730_00, -600_00]
  expect ratio_spread().cost() == 130_00
  expect ratio_spread().cost_to_unwind() == 95_00
}

test "the payoff comes from the positions" {
  payoffs = [90_00, 100_00, 105_00, 115_00].map(price => ratio_spread().payoff_at(price))
  expect payoffs == [0, 500_00, 1_000_00, -1_000_00]
  expect ticket_of([position(2, :put, 95_00, 1, 1)]).payoff_at(90_00) == 1_000_00
}

test "cash adds to the cost and the payoff alike" {
  with_cash = Ticket { ..ratio_spread(), cash: 50_00 }
  expect (with_cash.cost(), with_cash.payoff_at(0), with_cash.profit_at(0))
    == (180_00, 50_00, -130_00)
}

test "sales are uncovered where they outnumber purchases of the same kind" {
  expect ratio_spread().uncovered(:call) == Uncovered { lots: 2, shares: 0 }
  expect ratio_spread().uncovered(:put) is none
  expect ratio_spread().lots_traded() == 4
}

test "each part pays its own share of the whole" {
  parts = Ticket { ..ratio_spread(), cash: 50_00 }.parts()
  expect parts.map(part => part.payoff_at(115_00)) == [2_000_00, -3_000_00, 50_00]
}

test "shares are bought at the ask and shorted at the bid, and are the first part" {
  (lots, cost) = each((2, 20_010_00), (-2, -19_990_00))
  held = with_shares(Ticket { ..ratio_spread(), cash: 50_00 }, lots, 99_95, 100_05)
  expect (held.cost(), held.lots_traded(), held.cost_to_unwind()) == (cost + 180_00, 6, 115_00)
  expect held.parts().map(part => part.payoff_at(115_00))
    == [lots * 11_500_00, 2_000_00, -3_000_00, 50_00]
}

test "a lot size is whole, and from 1 to 1,000" {
  expect ["1", " 25 ", "+10", "1000", "1,000"].map(it => read_lot_size(it))
    == [1, 25, 10, 1_000, 1_000]
  expect read_lot_size(each("0", "-1", "1001", "2.5", "2,5", "1.000", "$5", "", "abc")) is none
}
