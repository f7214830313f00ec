import ./helpers { position, ticket_of, with_shares }

test "each kind of break-even has its words" {
  expect break_even(:near(101_67)) == "≈ $101.67"
  expect break_even(:exactly(90_00, 110_00)) == "$90.00 to $110.00"
  expect break_even(:exactly(90_00, none)) == "$90.00 and above"
  expect break_even_prices(ticket_of([])) == ["Every price"]
}

test "a spread that costs more than it can pay never breaks even" {
  dear = ticket_of([position(1, :call, 95_00, 1, 7_00), position(-1, :call, 100_00, 1_00, 9_00)])
  expect break_even_prices(dear) == ["None: it loses at every price"]
  expect (most_lost(dear), most_gained(dear)) == ("$600", "None")
  expect unlimited_loss(dear) is none
}

test "the warning names the sold calls and the shorted shares that are left" {
  (calls, shares, left, rate) = each(
    (-3, 1, "2 sold calls are", 200),
    (1, -3, "200 shorted shares are", 200),
    (-1, -1, "1 sold call and 100 shorted shares are", 200),
    (-2, -1, "2 sold calls and 100 shorted shares are", 300),
  )
  options = ticket_of([position(calls, :call, 110_00, 1, 1), position(9, :put, 90_00, 1, 1)])
  expect unlimited_loss(with_shares(options, shares, 1, 1))
    == "{left} uncovered. Above $110, each $1 rise costs another ${rate}."
}

test "calls and shares that cover each other get no warning" {
  (calls, shares) = each((-2, 2), (2, -2), (-1, 2), (2, -1))
  options = ticket_of([position(calls, :call, 110_00, 1, 1)])
  expect unlimited_loss(with_shares(options, shares, 1, 1)) is none
}

test "with no options, the warning names no price" {
  expect unlimited_loss(with_shares(Ticket { positions: [], lot_size: 1 }, -1, 1, 1))
    == "1 shorted share is uncovered. Each $1 rise costs another $1."
}
