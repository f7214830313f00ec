import ./drawing { Corner, Drawing }
import ./fit { Method }
import ./helpers { line, position, ticket_of, tickets, with_shares }

fn described(held: Ticket, drawn: Drawing) -> List<Text> {
  of(held, Work { ..work.first(), drawn }).map(risk => "{risk.title}. {risk.detail}")
}

test "a sold put is flagged, though its loss has a limit" {
  sold_puts = ticket_of([position(-2, :put, 90_00, 2_15, 2_25)])
  expect described(sold_puts, line(160, [(90, 0)], 0))[..4] == [
    "2 sold puts are uncovered. Below $90, each $1 fall costs $200. "
      + "If the share ends worthless, your result is −$17,570.",
    "Whole lots miss your line. At $75 they pay $600 less than you drew. "
      + "That’s the widest gap among the strikes and your line’s turns.",
    "The left end drifts from your line. Below $75, whole lots do $40 worse than your line on each $1 fall.",
    "The loss stops at $17,570. You lose that much if the price ends at $0, and no price is worse.",
  ]
}

test "a bought put covers a sold one, and a bought call doesn't" {
  sold = position(-3, :put, 90_00, 2_15, 2_25)
  held = ticket_of([sold, position(2, :put, 80_00, 61, 67), position(5, :call, 110_00, 2_50, 2_60)])
  expect described(held, line(0, [(90, 0)], 0))[0]
    == "1 sold put is uncovered. Below $80, each $1 fall costs $100. "
      + "If the share ends worthless, your result is −$11,789."
  covered = ticket_of([sold, position(3, :put, 80_00, 61, 67)])
  expect not described(covered, line(0, [(90, 0)], 0)).any(it => it.contains("uncovered"))
}

test "shorted shares cover sold puts, and bought puts cover bought shares" {
  (puts, shares, titles): (Int, Int, List<Text>) = each(
    (-3, -1, ["2 sold puts are uncovered"]),
    (1, 3, ["200 bought shares are uncovered"]),
    (-1, 1, ["1 sold put and 100 bought shares are uncovered"]),
    (-2, -2, []),
    (2, 2, []),
  )
  options = ticket_of([position(puts, :put, 90_00, 1, 1), position(5, :call, 110_00, 1, 1)])
  found = of(with_shares(options, shares, 1, 1), work.first())
    .filter(it => it.title.contains("uncovered"))
  expect found.map(it => it.title) == titles
  expect found.all(it => it.detail.starts_with("Below $90, each $1 fall costs $200. "))
}

test "shares alone are uncovered from any price, and aren't among the lots sold" {
  bought = with_shares(ticket_of([]), 1, 99_95, 100_05)
  expect described(bought, line(100, [(100, 10_000)], 100))[0]
    == "100 bought shares are uncovered. Each $1 fall costs $100. "
      + "If the share ends worthless, your result is −$10,005."
  shorted = with_shares(ticket_of([]), -1, 99_95, 100_05)
  expect described(shorted, line(-100, [(0, 0)], -100)).map(it => it.cut('.').0)
    == ["The loss has no limit", "Backing out costs $10"]
}

test "a falling end that's rounded to flat is reported" {
  expect described(ticket_of([]), line(0, [(125, 0)], -30))[0]
    == "The right end drifts from your line. Above $125, whole lots do $30 better than your line on each $1 rise."
}

test "a line from a corner at $0 drifts by its own slope, however slightly" {
  put = ticket_of([position(1, :put, 100_00, 5_95, 6_15)])
  expect described(put, line(-100, [(0, 12_345), (100, 0)], 0))[..2] == [
    "Whole lots miss your line. At $75 they pay $586.25 less than you drew. "
      + "That’s the widest gap among the strikes and your line’s turns.",
    "The left end drifts from your line. Below $75, whole lots do $23.45 worse than your line on each $1 fall.",
  ]
  slight = Drawing { corners: [Corner.near(0, 9_999_99), Corner.near(100_00, 0)] }
  expect described(put, slight)[0]
    == "The left end drifts from your line. Below $75, whole lots do under $0.01 better than your line on each $1 fall."
}

test "free money is put down to the quotes, and an exact fit has no gap" {
  free_spread = ticket_of([position(1, :call, 100_00, 5, 5), position(-1, :call, 110_00, 5, 5)])
  expect described(free_spread, line(0, [(100, 0), (110, 1_000)], 0)) == [
    "It can’t lose at expiry. If it can gain too, check the quotes. Real ones rarely give money away.",
    "You’ve sold 1 lot. A broker may want collateral, and a buyer may exercise early. The charts show expiry only.",
  ]
}

fn steps_said_lost(drawn: Drawing, method: Method) -> List<Text> {
  entered = Work { ..work.first(), drawn, method }
  of(tickets(entered)[0], entered).filter(it => it.title == "A step is lost").map(it => it.detail)
}

fn both_go(first: Int, second: Int, strike: Int) -> Text {
  "The turns at ${first} and ${second} both go to the ${strike} strike. Any strike may come closer."
}

// The corners crowd around the lowest, middle and highest strikes, and their heights often tie.
data Crowded { cluster: Three, offset: Offset, height: Three }
type Three = Int where 0 <= it <= 2
type Offset = Int where -3 <= it <= 3

test "the tallest step that goes to one strike is named, and only with Corners only" (
  crowd: [Crowded; 9],
) {
  heights = Map.of(crowd, it => (75 + 25 * it.cluster + it.offset, 600 * it.height))
  corners = heights.map((price, height) => (price, height)).sorted()
  points = [(0, corners[0].1)] + corners + [(200, corners[corners.size - 1].1)]

  var expected = List<Text>(), tallest = 0, last_turn: (Int, Int)? = none
  for at in 1..points.size - 1 {
    (before, (price, height), after) = (points[at - 1], points[at], points[at + 1])
    is_straight = (height - before.1) * (after.0 - price) == (after.1 - height) * (price - before.0)
    if is_straight or price < 75 or price > 125 { continue }
    strike = (price + 2) / 5 * 5
    if last_turn is some((last, last_height)) and (last + 2) / 5 * 5 == strike {
      step = (height - last_height).abs()
      if step > tallest { (expected, tallest) = ([both_go(last, price, strike)], step) }
    }

    last_turn = (price, height)
  }

  drawn = line(0, corners, 0)
  expect steps_said_lost(drawn, :each_corner) == expected
  expect steps_said_lost(drawn, :every_strike).is_empty()
}

test "a corner that doesn't turn is passed over, and turns outside the strikes don't count" {
  expect steps_said_lost(line(0, [(99, 1_000), (100, 500), (101, 0)], 0), :each_corner)
    == [both_go(99, 101, 100)]
  expect steps_said_lost(line(0, [(74, 0), (76, 900), (125, 900), (126, 0)], 0), :each_corner)
    .is_empty()
  expect steps_said_lost(line(100, [(99, 0), (101, 0)], -100), :each_corner).is_empty()
}

test "of two steps that are as tall the lower is named, and otherwise the taller" {
  (drop, named) = each((500, both_go(89, 91, 90)), (501, both_go(123, 125, 125)))
  drawn = line(0, [(89, 0), (91, 500), (123, 500), (125, 500 - drop)], 0)
  expect steps_said_lost(drawn, :each_corner) == [named]
}
