import ./helpers { SmallLots, SmallPosition, position, small_ticket, ticket_of }

test "a straddle breaks even on each side" {
  straddle = ticket_of([position(1, :call, 100_00, 1, 4_10), position(1, :put, 100_00, 1, 3_95)])
  expect of(straddle) == [:exactly(91_95, 91_95), :exactly(108_05, 108_05)]
}

test "a crossing between two cents is rounded to the nearer" {
  // The cost is $5 a share, which three calls earn back $1.66⅔ above their strike.
  strap = ticket_of([position(3, :call, 100_00, 1, 1_00), position(1, :put, 100_00, 1, 2_00)])
  expect of(strap) == [:exactly(95_00, 95_00), :near(101_67)]
}

test "a sharp peak has a crossing on each side, though both are near one cent" {
  // Five straddles are sold for a cent a share in all, and lose five cents for each that it moves.
  peak = ticket_of([
    position(-5, :call, 100_00, 1, 1),
    position(-5, :put, 100_00, 0, 1),
    position(1, :call, 200_00, 4, 4),
  ])
  expect of(peak) == [:near(100_00), :near(100_00)]
}

test "a line that only touches zero breaks even there once" {
  given_away = ticket_of([position(-1, :call, 100_00, 0, 1), position(-1, :put, 100_00, 0, 1)])
  expect of(given_away) == [:exactly(100_00, 100_00)]

  // Here a sale pays for a straddle, so the line touches zero from above.
  free = ticket_of([
    position(2, :call, 100_00, 1, 1),
    position(1, :put, 100_00, 1, 1),
    position(-1, :call, 110_00, 3, 3),
  ])
  expect of(free) == [:exactly(100_00, 100_00)]
}

test "a line that runs along zero breaks even over the whole range" {
  reversal = ticket_of([position(-1, :put, 90_00, 2_00, 2_10), position(1, :call, 110_00, 1, 2_00)])
  expect of(reversal) == [:exactly(90_00, 110_00)]
  expect of(ticket_of([])) == [:exactly(0, none)]
}

test "the break-evens are what a walk over every cent finds" (
  drawn: List<SmallPosition>,
  share_lots: SmallLots,
) {
  held = small_ticket(drawn, share_lots)
  far = 400
  var walked = List<BreakEven>(), zero_since: Int? = none
  for price in 0..far {
    (here, next) = (held.profit_at(price), held.profit_at(price + 1))
    if here == 0 and zero_since is none { zero_since = price }
    if next != 0 and zero_since.take() is some(from) { walked.push(:exactly(from, price)) }
    if here * next < 0 {
      walked.push(:near(if here.abs() < next.abs() { price } else { price + 1 }))
    }
  }

  if zero_since is some(from) { walked.push(:exactly(from, none)) }
  expect of(held) == walked
}
