import ./helpers { legs, position, ticket_of, with_shares }

const put = position(2, :put, 100_00, 5_95, 6_15)
const call = position(-1, :call, 100_00, 5_95, 6_15)

fn whole_trade() -> Ticket {
  Ticket { ..with_shares(ticket_of([put, call]), 1, 99_95, 100_05), cash: 50_00 }
}

test "a row goes with all its lots, and the others and the cash stay" {
  (row, rest, cost) = each(
    (Row.shares, "2 put 100, -1 call 100", 685_00),
    (Row.option(put.quote), "1 share, -1 call 100", 9_460_00),
    (Row.option(call.quote), "1 share, 2 put 100", 11_285_00),
  )
  unticked = Trial().with_tick(row, false)
  remains = unticked.remains_of(whole_trade())
  expect (legs(remains), remains.cash, remains.cost()) == (rest, 50_00, cost)
  expect unticked.count_left_out(whole_trade()) == 1
  expect unticked.with_tick(row, true).remains_of(whole_trade()) == whole_trade()
}

test "with every row unticked, only the cash is left" {
  var unticked = Trial()
  for row in [Row.shares, Row.option(put.quote), Row.option(call.quote)] {
    unticked = unticked.with_tick(row, false)
  }

  expect unticked.remains_of(whole_trade()) == Ticket { ..ticket_of([]), cash: 50_00 }
  expect unticked.count_left_out(whole_trade()) == 3
  expect unticked.count_left_out(ticket_of([call])) == 1
}
