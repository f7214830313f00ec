import ./helpers { SmallLots, SmallPosition, position, small_ticket, ticket_of }

test "a sold call can lose without limit, even behind a bought one" {
  ratio =
    ticket_of([position(1, :call, 95_00, 7_10, 7_30), position(-3, :call, 105_00, 2_00, 2_25)])
  expect worst(ratio) == :unlimited(105_00, -200)
  expect best(ratio) == :limited(870_00, 105_00)
}

test "a sold put loses most when the share is worthless" {
  expect worst(ticket_of([position(-1, :put, 90_00, 2_00, 2_25)])) == :limited(-8_800_00, 0)
}

test "a bought call risks its premium for a gain without limit" {
  call = ticket_of([position(1, :call, 95_00, 7_10, 7_30)])
  expect (worst(call), best(call)) == (:limited(-730_00, 0), :unlimited(95_00, 100))
}

test "the loss is unlimited just when some call or shorted share is uncovered" (
  drawn: List<SmallPosition>,
  share_lots: SmallLots,
) {
  held = small_ticket(drawn, share_lots)
  expect (worst(held) is :unlimited(_, _)) == (held.uncovered(:call) is not none)
}
