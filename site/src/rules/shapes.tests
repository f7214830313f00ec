import ./fit { Method }
import ./helpers { chain_of, line, tickets }
import ./sample
import ./work { Work }

test "a shape is drawn on whatever strikes are listed" {
  chain = chain_of("40 10 11 1 2\n50 4 5 4 5\n60 1 2 10 11")
  expect Shape.straddle.drawn_on(chain, 10) == line(-10, [(50, 0)], 10)
  expect Shape.butterfly.drawn_on(chain, 10) == line(0, [(40, 0), (50, 100), (60, 0)], 0)
}

test "every shape can be drawn on any quotes" (shape: Shape, chain: Chain, lot_size: LotSize) {
  expect shape.drawn_on(chain, lot_size).corners[0].payoff == 0
}

// Every way to give the corners their own strikes, with wings of equal width.
fn even_choices(shape: Shape, strikes: [Int]) -> List<List<Int>> {
  var choices = List<List<Int>>()
  for low in strikes {
    for left in strikes.filter(it => it > low) {
      for right in strikes.filter(it => if shape == :condor { it > left } else { it == left }) {
        high = right + left - low
        if not strikes.has(high) { continue }
        choices.push(if shape == :condor { [low, left, right, high] } else { [low, left, high] })
      }
    }
  }

  choices
}

// The sample, with the rows whose bits are set.
fn some_rows(bits: Int) -> Chain {
  quotes = sample.chain().quotes.filter(it => (bits >> ((it.strike - 75_00) / 5_00)) & 1 == 1)
  Chain.from(quotes) else panic("a bit is set")
}

test "with any rows that allow equal wings, the positions pay $0 at both ends" {
  (shape, method) = (each(Shape.butterfly, :condor), each(Method.each_corner, :every_strike))
  for bits in 1..2048 {
    chain = some_rows(bits)
    if even_choices(shape, chain.strikes()).is_empty() { continue }
    built = tickets(Work { drawn: shape.drawn_on(chain, 100), chain, method })
    expect built.size == 4
    for held in built {
      expect [0, 75_00, 125_00, 999_00].all(price => held.payoff_at(price) == 0)
    }
  }
}

// Finds where the corners should go by trying every choice.
fn expected_prices(shape: Shape, chain: Chain) -> List<Int> {
  start = placed(outline(shape).0, chain).map(price => price.clamp(0, 100_000_00))
  choices = if shape is :butterfly | :condor { even_choices(shape, chain.strikes()) } else { [] }
  closest = choices.min_by(prices => {
    moves = List.filled_by(prices.size, at => (prices[at] - start[at]).abs())
    (moves[1..moves.size - 1].sum(), moves[0] + moves[moves.size - 1], copy prices)
  })

  closest else Set.of(start).keys()
}

fn expect_closest(chain: Chain) {
  for shape in Shape.all {
    drawn = shape.drawn_on(chain, 100)
    expect drawn.corners.map(corner => Int(corner.price)) == expected_prices(shape, chain)
  }
}

test "on any of the sample's rows, the inner corners move least, and then the outer" {
  for bits in 1..2048 { expect_closest(some_rows(bits)) }
}

type FewCents = Int where 1 <= it <= 40

test "on scattered strikes, the inner corners move least, and then the outer" (
  first: FewCents,
  others: List<FewCents>,
) {
  scale = each(1, 2_500_00)
  strikes = Set.of([first] + others).keys()
  expect_closest(chain_of(strikes.map(it => "c {money.plain(it * scale)} 1 2").join("\n")))
}

test "wings that are too tall for the chart still end at $0" {
  chain = chain_of("c 1 1 2\nc 40001 1 2\nc 80001 1 2\nc 99000 1 2")
  expect Shape.butterfly.drawn_on(chain, 1_000)
    == line(0, [(1, 0), (40_001, 10_000_000), (80_001, 0)], 0)
}
