import ./helpers { position, ticket_of }

test "each kind of break-even has its words" {
  expect break_even(:near(101_67)) == "≈ $101.67"
  expect break_even(:exactly(90_00, 110_00)) == "$90.00 to $110.00"
  expect break_even(:exactly(90_00, none)) == "$90.00 and above"
  expect break_even_prices(ticket_of([])) == ["Every price"]
}

test "a spread that costs more than it can pay never breaks even" {
  dear = ticket_of([position(1, :call, 95_00, 1, 7_00), position(-1, :call, 100_00, 1_00, 9_00)])
  expect break_even_prices(dear) == ["None: it loses at every price"]
  expect (most_lost(dear), most_gained(dear)) == ("$600", "None")
  expect unlimited_loss(dear) is none
}
