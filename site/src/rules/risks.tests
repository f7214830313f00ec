import ./drawing { Corner, Drawing }
import ./helpers { line, position, ticket_of }

fn described(held: Ticket, drawn: Drawing) -> List<Text> {
  of(held, Work { ..work.first(), drawn }).map(risk => "{risk.title}. {risk.detail}")
}

test "a sold put is flagged, though its loss has a limit" {
  sold_puts = ticket_of([position(-2, :put, 90_00, 2_15, 2_25)])
  expect described(sold_puts, line(160, [(90, 0)], 0))[..4] == [
    "2 sold puts are uncovered. Below $90, each $1 fall costs $200. "
      + "If the share ends worthless, your result is −$17,570.",
    "Whole lots miss your line. At $75 they pay $600 less than you drew. "
      + "That’s the widest gap among the strikes and your line’s turns.",
    "The left end drifts from your line. Below $75, whole lots do $40 worse than your line on each $1 fall.",
    "The loss stops at $17,570. You lose that much if the price ends at $0, and no price is worse.",
  ]
}

test "a bought put covers a sold one, and a bought call doesn't" {
  sold = position(-3, :put, 90_00, 2_15, 2_25)
  held = ticket_of([sold, position(2, :put, 80_00, 61, 67), position(5, :call, 110_00, 2_50, 2_60)])
  expect described(held, line(0, [(90, 0)], 0))[0]
    == "1 sold put is uncovered. Below $80, each $1 fall costs $100. "
      + "If the share ends worthless, your result is −$11,789."
  covered = ticket_of([sold, position(3, :put, 80_00, 61, 67)])
  expect not described(covered, line(0, [(90, 0)], 0)).any(it => it.contains("uncovered"))
}

test "a falling end that's rounded to flat is reported" {
  expect described(ticket_of([]), line(0, [(125, 0)], -30))[0]
    == "The right end drifts from your line. Above $125, whole lots do $30 better than your line on each $1 rise."
}

test "a line from a corner at $0 drifts by its own slope, however slightly" {
  put = ticket_of([position(1, :put, 100_00, 5_95, 6_15)])
  expect described(put, line(-100, [(0, 12_345), (100, 0)], 0))[..2] == [
    "Whole lots miss your line. At $75 they pay $586.25 less than you drew. "
      + "That’s the widest gap among the strikes and your line’s turns.",
    "The left end drifts from your line. Below $75, whole lots do $23.45 worse than your line on each $1 fall.",
  ]
  slight = Drawing { corners: [Corner.near(0, 9_999_99), Corner.near(100_00, 0)] }
  expect described(put, slight)[0]
    == "The left end drifts from your line. Below $75, whole lots do under $0.01 better than your line on each $1 fall."
}

test "free money is put down to the quotes, and an exact fit has no gap" {
  free_spread = ticket_of([position(1, :call, 100_00, 5, 5), position(-1, :call, 110_00, 5, 5)])
  expect described(free_spread, line(0, [(100, 0), (110, 1_000)], 0)) == [
    "It can’t lose at expiry. If it can gain too, check the quotes. Real ones rarely give money away.",
    "You’ve sold 1 lot. A broker may want collateral, and a buyer may exercise early. The charts show expiry only.",
  ]
}
