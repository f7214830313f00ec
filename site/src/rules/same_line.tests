// The answer depends on the line from $0 up, and not on which corners it was drawn with.
import ./drawing { Corner, Drawing }
import ./fit { Method }
import ./helpers {
  NewStrikes, SmallDrawing, SmallLots, SmallSlope, SmallStrike, capped, chain_of, line,
  small_drawing, tickets,
}
import ./quotes { Chain, Kind, Quote }
import ./risks
import ./ticket { LotSize, Position, Ticket }
import ./wording
import ./work { Work }
import ./working

// An option that's quoted, and the lots of it that are held, which may be none.
data Listing { kind: Kind, strike: SmallStrike, lots: SmallLots }
data Holdings { first: Listing, others: List<Listing>, cash: i16, lot_size: LotSize }
type Stop = Int where 0 <= it <= 60

// Draws what the positions pay, with a corner at each of their strikes and at the other prices.
fn traced(held: Ticket, others: [Int], slope_before_zero: Int) -> Drawing {
  prices = (held.positions.map(it => Int(it.quote.strike)) + others).sorted()
  slope_from = [prices[0] - 1, prices[prices.size - 1]].map(
    price => held.payoff_at(price + 1) - held.payoff_at(price)
  )
  corners = prices.map(price => Corner { price, payoff: held.payoff_at(price) })
  Drawing.through(
    corners,
    if prices[0] == 0 { slope_before_zero } else { slope_from[0] },
    slope_from[1],
  )
}

test "a line that quoted options can pay exactly is built exactly" (
  holdings: Holdings,
  stop: Stop,
  stops: List<Stop>,
  stray: SmallSlope,
) {
  step = each(1, 1_25)
  listings = [holdings.first] + holdings.others[..min(holdings.others.size, 8)]
  lots_of = Map.of(listings, it => {
    (Quote { kind: it.kind, strike: it.strike * 4 * step, bid: 1, ask: 2 }, Int(it.lots))
  })

  chain = Chain.from(lots_of.keys()) else panic("the quotes are valid")
  positions = lots_of.keys().filter_map(quote => {
    lots = try lots_of.get(quote)
    if lots == 0 { none } else { some(Position { quote, lots }) }
  })

  wanted = Ticket { positions, lot_size: holdings.lot_size, cash: holdings.cash }
  others = ([stop] + stops[..min(stops.size, 6)]).map(it => it * step)
  drawn = traced(wanted, others + each(List<Int>(), [0]), stray)
  entered = Work {
    drawn,
    chain,
    lot_size: wanted.lot_size,
    method: each(Method.each_corner, Method.every_strike),
  }

  expect not tickets(entered).is_empty()
  for held in tickets(entered) {
    for at in 0..=60 {
      expect held.payoff_at(at * step) == wanted.payoff_at(at * step)
    }

    expect not risks.of(held, entered).any(risk => risk.title.contains("your line"))
  }
}

// A place on a line whose corners are in whole dollars, which is therefore in whole cents.
data Place { stretch: u8, hundredths: Hundredths }
type Hundredths = Int where 0 <= it <= 99

fn with_corners_at(places: [Place], drawn: Drawing, slope_before_zero: Int) -> Drawing {
  (first, last) = (drawn.outer_corner(:left), drawn.outer_corner(:right))
  outline = [Corner { price: 0, payoff: first.payoff - drawn.left_slope * first.price }]
    + drawn.corners
    + [Corner { price: last.price + 100_00, payoff: last.payoff + drawn.right_slope * 100_00 }]
  added = places.map(place => {
    at = Int(place.stretch) % (outline.size - 1)
    (from, to) = (outline[at], outline[at + 1])
    Corner {
      price: from.price + (to.price - from.price) / 100 * place.hundredths,
      payoff: from.payoff + (to.payoff - from.payoff) / 100 * place.hundredths,
    }
  })

  corners = (drawn.corners + added).sorted_by(it => it.price)
  left_slope = if corners[0].price == 0 { slope_before_zero } else { Int(drawn.left_slope) }
  Drawing.through(corners, left_slope, drawn.right_slope)
}

// Each way's positions and figures, with its risks and its working.
fn answers(entered: Work) -> List<(Text, List<risks.Risk>, List<working.Step>)> {
  fitted = entered.solved().fitted
  tickets(entered).map(held => {
    (wording.summary(held), risks.of(held, entered), working.steps(entered, fitted, held))
  })
}

data Twins { small: SmallDrawing, places: List<Place>, stray: SmallSlope, method: Method }

// The same work twice, the second time with more corners on its line.
fn Twins.works(self) -> (Work, Work) {
  Twins { small, places, stray, method } = self
  bent = small_drawing(small)
  drawn = each(
    bent,
    Drawing { ..bent, corners: [Corner { price: 0, payoff: 777_00 }] + bent.corners },
    line(small.left, [(small.first.price, small.first.payoff)], small.left),
  )

  at_zero = each(List<Place>(), [Place { stretch: 0, hundredths: 0 }])
  same = with_corners_at(at_zero + places[..min(places.size, 6)], drawn, stray)
  (Work { ..work.first(), drawn, method }, Work { ..work.first(), drawn: same, method })
}

test "corners that leave the line the same change no position and no figure" (twins: Twins) {
  (plain, dotted) = twins.works()
  expect answers(dotted) == answers(plain)
}

test "corners that don't turn change nothing at new strikes" (twins: Twins, strikes: NewStrikes) {
  (plain, dotted) = twins.works()
  expect answers(dotted.with_chain(strikes.chain())) == answers(plain.with_chain(strikes.chain()))
}

test "corners that don't turn change nothing with any other quotes" (twins: Twins, chain: Chain) {
  (plain, dotted) = twins.works()
  expect answers(dotted.with_chain(chain)) == answers(plain.with_chain(chain))
}

test "corners that don't turn change nothing after the loss is capped" (twins: Twins) {
  (plain, dotted) = twins.works()
  expect answers(capped(dotted)) == answers(capped(plain))
}

test "corners that don't turn don't change a cap at the highest call, or its refusal" (
  twins: Twins,
) {
  (plain, dotted) = twins.works()
  chain = chain_of("p 70 1 2\nc 90 12 13\nc 100 5 6\nc 135 1 2\np 145 45 46")
  both = [plain, dotted].map(entered => {
    Work { ..entered, chain }.with_loss_capped().map(flat => answers(flat))
  })

  expect both[0] == both[1]
}

type ChartPrice = Int where 0 <= it <= 150_00

test "a corner that the page adds changes no position and no figure" (
  small: SmallDrawing,
  price: ChartPrice,
  method: Method,
) {
  drawn = small_drawing(small)
  if drawn.corners.any(corner => corner.price == price) { return }
  (same, at) = drawn.with_corner_added(price) else panic("a line in whole dollars has room")
  entered = Work { ..work.first(), drawn, method }
  expect answers(Work { ..entered, drawn: same }) == answers(entered)

  // No stretch is longer than $80, and each is in whole cents at every hundredth of its length.
  expect same.without_corner(at) == drawn and (same.corners[at].price - price).abs() < 80
}

test "a left slope that a corner at $0 hides has no effect after new quotes" (
  small: SmallDrawing,
  stray: SmallSlope,
  chain: Chain,
  method: Method,
) {
  bent = small_drawing(small)
  from_zero = Drawing { ..bent, corners: [Corner { price: 0, payoff: 777_00 }] + bent.corners }
  moved = [from_zero, from_zero.with_slope(:left, stray)].map(drawn => {
    tickets(Work { ..work.first(), drawn, method }.with_chain(chain))
  })

  expect moved[0] == moved[1]
}
