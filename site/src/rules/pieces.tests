import ./helpers { position, ticket_of }

test "the profit is cut at each strike, whatever order the positions are in" {
  strangle = ticket_of([position(1, :call, 110_00, 90, 1_00), position(2, :put, 90_00, 40, 50)])
  expect of(strangle) == [
    Piece { from: 0, to: 90_00, profit: 17_800_00, slope: -200 },
    Piece { from: 90_00, to: 110_00, profit: -200_00, slope: 0 },
    Piece { from: 110_00, to: none, profit: -200_00, slope: 100 },
  ]
}

test "no positions make one flat piece" {
  expect of(ticket_of([])) == [Piece { from: 0, to: none, profit: 0, slope: 0 }]
}
