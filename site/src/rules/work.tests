import ../chart/frame
import ./extremes
import ./helpers {
  NewStrikes, SmallDrawing, SmallLots, SmallSlope, capped, chain_of, legs, line, small_drawing,
  tickets,
}
import ./pieces
import ./risks
import ./trial { Row, Trial }
import ./wording

// Purchases and sales offset each other, so the amounts are largest when only one sort is ticked.
fn lopsided(whole: Ticket) -> List<Ticket> {
  rows =
    [(Row.shares, whole.share_lots())] + whole.positions.map(it => (Row.option(it.quote), it.lots))
  [1, -1].map(sign => {
    var ticks = Trial()
    for (row, lots) in rows { ticks = ticks.with_tick(row, sign * lots > 0) }
    ticks.remains_of(whole)
  })
}

// Works out all that the page shows, which panics if a number overflows.
fn check_everything(entered: Work) {
  for held in tickets(entered).flat_map(whole => [whole] + lopsided(whole)) {
    shown = frame.for_payoff(entered, held)
    profits = frame.for_profit(frame.profit_points(held, shown.prices), shown.prices)
    expect shown.amounts.ticks(8).has(0) and profits.amounts.ticks(5).has(0)
    expect shown.amounts.fine_step() >= 1
    is_unlimited = held.uncovered(:call) is not none
    expect wording.summary(held).contains("Worst loss: Unlimited") == is_unlimited
    expect (risks.of(held, entered)[0].title == "The loss has no limit") == is_unlimited
  }
}

test "any work can be worked out, and an unlimited loss comes first" (entered: Work) {
  check_everything(entered)
}

fn least_or_most() -> Interest { each(Interest {}, Interest { rate: 100_00, days: 3_650 }) }

const dearest_share = "\nshare 0 100000"

test "the steepest line at the highest prices doesn't overflow" (method: Method) {
  corners = List.filled_by(drawing.max_corners, at => {
    Corner.near(money.max_price - 30 + at, (1 - at % 2 * 2) * drawing.max_payoff)
  })

  rows = corners.map(corner => "{money.plain(corner.price)} 0 100000 0 100000")
  chain = chain_of(rows.join("\n") + each("", "\n0.01 0 100000 0 100000") + dearest_share)
  drawn = Drawing { corners, left_slope: drawing.max_slope, right_slope: -drawing.max_slope }
  check_everything(Work {
    drawn,
    chain,
    method,
    lot_size: each(1, 1000),
    interest: least_or_most(),
  })
}

test "a line that breaks even far past the strikes doesn't overflow" (method: Method) {
  sign = each(1, -1)
  corners = List.filled_by(drawing.max_corners, at => {
    Corner.near(money.max_price - 30 + at, sign * (1 - at % 2 * 2) * drawing.max_payoff)
  })

  // Sales bring in nothing, or else purchases cost next to nothing at every other strike.
  low = each("0 100000 0 100000", "0.01 0.01 0.01 0.01")
  high = if low.starts_with("0 ") { low } else { "100000 100000 100000 100000" }
  rows = corners.map(it => "{money.plain(it.price)} {if it.price % 2 == 0 { low } else { high }}")
  drawn = Drawing { corners, right_slope: each(-1, 1) }
  chain = chain_of(rows.join("\n") + dearest_share)
  check_everything(Work { drawn, chain, method, lot_size: 1, interest: least_or_most() })
}

test "the steepest line from $0 doesn't overflow, however far off the strikes are" {
  method = each(Method.each_corner, Method.every_strike)
  fall = [Corner.near(0, drawing.max_payoff), Corner.near(1, -drawing.max_payoff)]
  far = each(List<Corner>(), [Corner.near(money.max_price, drawing.max_payoff)])
  drawn = Drawing { corners: fall + far, right_slope: each(-1, 1) * drawing.max_slope }
  low = each("", "\n0.01 0 100000 0 100000", "\n99999.99 0 100000 0 100000")
  chain = chain_of("100000 0 100000 0 100000{low}{dearest_share}")
  check_everything(Work {
    drawn,
    chain,
    method,
    lot_size: each(1, 1000),
    interest: least_or_most(),
  })
}

test "the steepest cliffs after the longest slope from $0 don't overflow" (method: Method) {
  cliffs = List.filled_by(drawing.max_corners - 1, at => {
    Corner.near(money.max_price - 30 + at, (1 - at % 2 * 2) * drawing.max_payoff)
  })

  rows = cliffs.map(corner => "{money.plain(corner.price)} 0 100000 0 100000")
  chain = chain_of(rows.join("\n") + each("", "\n0.01 0 100000 0 100000") + dearest_share)
  drawn = Drawing { corners: [Corner.near(0, 0)] + cliffs }
  check_everything(Work { drawn, chain, method, lot_size: 1, interest: least_or_most() })
}

test "a line can be moved to any quotes" (entered: Work, chain: Chain) {
  expect entered.with_chain(chain).drawn.right_slope == entered.drawn.right_slope
}

test "a put that's drawn from $0 is still a put when it's moved to new strikes" (
  stray: SmallSlope,
) {
  put = Work { ..first(), drawn: line(stray, [(0, 10_000), (100, 0)], 0) }
  moved = put.with_chain(chain_of("4000 260 261 10 11\n4250 90 91 90 91\n4500 10 11 260 261"))
  expect tickets(moved).map(held => legs(held)) == List.filled(4, "1 put 4250")
}

test "a line that's moved is the same picture at the new strikes' scale" (
  small: SmallDrawing,
  strikes: NewStrikes,
) {
  bent = small_drawing(small)
  drawn = each(bent, Drawing { ..bent, corners: [Corner.near(0, 777_00)] + bent.corners })
  moved = Work { ..first(), drawn }.with_chain(strikes.chain()).drawn
  turns = drawn.turns().map(turn => turn.price)
  (low, high) = strike_range(strikes.chain())
  stops = if turns.is_empty() { [100_00] } else { turns }
  (is_as_low, is_as_high) = (low <= 75_00, high >= 125_00)
  if (is_as_low or stops.any(it => it >= low)) and (is_as_high or stops.any(it => it <= high)) {
    expect moved == drawn
    return
  }

  // Heights are rounded to cents, and below the first turn that's left, the slope is rounded too.
  first_turn = turns.first_where(it => strikes.price_for(it) > 0) else 0
  for price in 75_00..=125_00 by 1_00 {
    error = moved.payoff_at(strikes.price_for(price)) - drawn.payoff_at(price) * strikes.times
    expect error.abs() <= (1 + max(first_turn - price, 0) / 2) * strikes.times
  }
}

test "a cliff stays a cliff when the line shrinks, and corners that don't turn come along" {
  cliff = [Corner.near(90_00, 0), Corner.near(100_00, 0), Corner.near(100_01, 1_000_00)]
  small = chain_of("c 5 1 1\nc 10 1 1")
  expect Work { ..first(), drawn: Drawing { corners: cliff } }.with_chain(small).drawn.corners
    == [Corner.near(6_50, 0), Corner.near(7_50, 0), Corner.near(7_51, 100_00)]
}

test "a line that would be too large at the new strikes stays where it is" {
  tall = line(0, [(90, 0), (100, 2_000_000)], 0)
  expect Work { ..first(), drawn: tall }.with_chain(chain_of("c 4000 1 1\nc 4500 1 1")).drawn
    == tall
}

test "a straight line that's far past the largest payoff at today's price stays where it is" {
  chain = chain_of("p 0.01 0 1\np 50000 0 1")
  steep = Work { drawn: line(0, [(0, 0)], drawing.max_slope), chain }
  expect steep.with_chain(chain_of("p 60000 0 1\np 100000 0 1")).drawn == steep.drawn
}

test "listing a strike on the way out to a line leaves the line where it was typed" {
  beyond = Work { ..first(), drawn: line(0, [(130, 0), (140, 1_000)], 0) }
  expect beyond.with_chain(chain_of("c 75 9 9\nc 125 2 2\nc 128 1 1")).drawn == beyond.drawn
}

test "using the same strikes again, or more, leaves the line alone" (entered: Work, more: Chain) {
  expect entered.with_chain(entered.chain) == entered
  unlisted = more.quotes.filter(it => entered.chain.find(it.kind, it.strike) is none)
  wider = Chain.from(entered.chain.quotes + unlisted) else panic("no option is quoted twice")
  expect entered.with_chain(wider).drawn == entered.drawn
}

test "with a share quoted, any line can be built and capped" (
  entered: Work,
  share: quotes.ShareQuote,
) {
  chain = Chain.from(entered.chain.quotes, share: share) else panic("the quotes are valid")
  quoted = Work { ..entered, chain }
  expect not tickets(quoted).is_empty()
  expect tickets(capped(quoted)).all(held => extremes.worst(held) is :limited(_, _))
}

test "capping the loss always puts a limit on it" (small: SmallDrawing, method: Method) {
  ways = tickets(capped(Work { ..first(), drawn: small_drawing(small), method }))
  expect ways.count(held => extremes.worst(held) is :limited(_, _)) == 4
}

// The only option that's quoted at a strike, and the lots of it that are held.
data Leg { kind: quotes.Kind, lots: SmallLots }

// The line that these positions pay, on just their quotes, with a sold call at $80 below them.
fn on_patchy_quotes(patchy: [Leg], method: Method) -> Work {
  all = [Leg { kind: :call, lots: -3 }] + patchy
  rows = List.filled_by(all.size, at => "{all[at].kind.name} {80 + 10 * at} 1 2")
  left = -100 * all.filter(it => it.kind == :put).sum(it => it.lots)
  var corners = List<(Int, Int)>(), slope = left, payoff = 0
  for at, leg in all {
    corners.push((80 + 10 * at, payoff))
    slope += 100 * leg.lots
    payoff += 10 * slope
  }

  Work { drawn: line(left, corners, slope), chain: chain_of(rows.join("\n")), method }
}

test "however patchy the quotes, the cap leaves positions" (patchy: [Leg; 4], method: Method) {
  entered = on_patchy_quotes(patchy, method)
  expect not tickets(entered).is_empty()

  // With one option at each strike, only a call can flatten the line. The first leg is at $90.
  last_call = patchy.find_last_where(it => it.kind == :call).map(at => Int(at)) else -1
  is_in_reach = patchy[last_call + 1..].all(it => it.lots == 0)
  is_flat = patchy.filter(it => it.kind == :call).sum(it => it.lots) == 3
  flat = entered.with_loss_capped() else {
    expect not is_in_reach and not is_flat
    return
  }

  expect (is_in_reach or is_flat) and not tickets(flat).is_empty()
  for held in tickets(flat) {
    expect extremes.worst(held) is :limited(_, _)
    for price in 0..=150_00 by 5_00 {
      from = if is_flat { price } else { 90_00 + last_call * 10_00 }
      expect held.payoff_at(price) == entered.drawn.payoff_at(min(price, from))
    }
  }
}

test "the cap falls back on the last turn, if that's past the highest call" {
  chain = chain_of("c 90 12 13\nc 100 5 6\np 110 12 13")
  entered = Work { drawn: line(0, [(90, 0), (102, -1_200)], -200), chain }
  expect entered.with_loss_capped()?.drawn == line(0, [(90, 0), (102, -1_200)], 0)
}

test "any line can be flattened, and that's the cap if it can be built" (entered: Work) {
  usual = entered.flat_from(strike_range(entered.chain).1)
  expect usual.drawn.right_slope == 0
  if not tickets(usual).is_empty() { expect entered.with_loss_capped() == usual }
}

test "the cap changes nothing up to the last strike or turn, and is flat from there" (
  small: SmallDrawing,
) {
  drawn = small_drawing(small)

  // Corners that don't turn may have used up all the room.
  spare = each(List<Int>(), List.filled_by(drawing.max_corners, at => 61_00 + at * 3_00))
  flat = capped(Work { ..first(), drawn: drawn.with_corners_added(spare) }).drawn
  from = max(drawn.turns().last()?.price else 0, 125_00)
  for price in 0..=150_00 by 1_00 {
    expect flat.payoff_at(price) == drawn.payoff_at(min(price, from))
  }
}

test "raising the whole line leaves the profit of the same trades as it was" (
  small: SmallDrawing,
  terms: Interest,
  rise: i16,
) {
  drawn = small_drawing(small)
  raised = drawn.corners.map(it => Corner { ..it, payoff: it.payoff + rise })
  low = Work { drawn, chain: chain_of(helpers.sample_and(helpers.share_row)), interest: terms }
  for before in tickets(low) {
    for after in tickets(Work { ..low, drawn: Drawing { ..drawn, corners: raised } }) {
      if legs(after) != legs(before) { continue }
      expect pieces.of(after) == pieces.of(before)
    }
  }
}
