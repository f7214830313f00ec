import ./drawing { Drawing }
import ./helpers {
  SmallDrawing, SmallLots, chain_of, legs, line, position, small_drawing, ticket_of,
}
import ./ladders { Rung, ladder }
import ./sample

fn all_ways(drawn: Drawing, chain: Chain) -> List<Construction> {
  ways_to_build(fit.of(drawn, chain, 100, :each_corner), chain, Interest {})
}

fn described(ways: [Construction]) -> List<Text> {
  ways.map(way => way.ticket().map(held => "{legs(held)}: {held.cost() / 100}") else "blocked")
}

test "a butterfly is built from calls, from puts, and as an iron butterfly" {
  ways = all_ways(line(0, [(90, 0), (100, 1000), (110, 0)], 0), sample.chain())
  expect described(ways) == [
    "1 call 90, -2 call 100, 1 call 110: 305",
    "1 put 90, -2 put 100, 1 put 110: 305",
    "1 put 90, -1 put 100, -1 call 100, 1 call 110: 295",
    "1 put 90, -1 put 100, -1 call 100, 1 call 110: 295",
    "blocked",
  ]
  expect cheapest(ways)?.recipe == Recipe.out_of_the_money
}

test "a straight line is a call against a put" {
  expect described(all_ways(line(100, [(100, 0)], 100), sample.chain()))[0]
    == "-1 put 100, 1 call 100: 20"
}

test "with only calls listed, a left end can't be tilted" {
  calls = chain_of("call 90 11 12\ncall 100 4 5")
  expect described(all_ways(line(0, [(90, 0)], 100), calls))
    == ["1 call 90: 1200", "1 call 90: 1200", "blocked", "1 call 90: 1200", "blocked"]
  expect cheapest(all_ways(line(-100, [(90, 0)], 0), calls)) is none
}

// A way that costs $10 in all.
fn ten_dollar_way(recipe: Recipe, lots: Int, cash: Int) -> Construction {
  price = (10_00 - cash) / (100 * lots)
  held = Ticket { ..ticket_of([position(lots, :call, 90_00, price, price)]), cash }
  Construction { recipe, outcome: :built(held) }
}

test "a tie in cost goes to the way with fewer lots, and then to the one with less cash" {
  ways = [
    ten_dollar_way(:calls, 2, 0),
    ten_dollar_way(:puts, 1, -3_00),
    ten_dollar_way(:out_of_the_money, 1, 2_00),
    ten_dollar_way(:fewest_lots, 1, 4_00),
  ]
  expect ways.all(way => way.ticket()?.cost() == 10_00)
  expect in_use(ways, none)?.recipe == Recipe.out_of_the_money
}

test "options alone build every line in each way when each strike has both" (small: SmallDrawing) {
  ways = all_ways(small_drawing(small), sample.chain())
  expect ways[..4].all(way => way.ticket() is not none)
  expect ways[4].outcome == :blocked(:share_unlisted)
}

test "no mix beats the one with the fewest lots" (
  rungs: [Rung; 3],
  left_lots: SmallLots,
  given: Interest,
) {
  terms = each(Interest {}, given)
  (bends, chain) = ladder(rungs.map(rung => Rung { ..rung, listed: :both }), 100, 50)
  target = Fit { level: 0, left_lots, bends, lot_size: 1 }
  found = construct(:fewest_lots, target, chain, terms).ticket() else panic("everything is listed")
  for first in -7..=7 {
    for second in -7..=7 {
      other = assembly.assemble(target, [first, second, -left_lots - first - second], chain, terms)
      expect (found.lots_traded(), found.cost()) <= (other.lots_traded(), other.cost())
    }
  }
}

test "no mix of patchy quotes beats the one with the fewest lots" (
  rungs: [Rung; 3],
  left_lots: SmallLots,
  given: Interest,
) {
  terms = each(Interest {}, given)
  (bends, chain) = ladder(rungs, 100, 50)
  target = Fit { level: 0, left_lots, bends, lot_size: 1 }

  // No best mix needs more puts at a strike than the left end and two other bends come to.
  var mixes = List<(Int, Int)>()
  for first in -9..=9 {
    for second in -9..=9 {
      puts = [first, second, -left_lots - first - second]
      mix = assembly.assemble(target, puts, chain, terms) catch _ { continue }
      mixes.push((mix.lots_traded(), mix.cost()))
    }
  }

  found = construct(:fewest_lots, target, chain, terms).ticket()
  expect found.map(it => (it.lots_traded(), it.cost())) == mixes.min()
}

test "of two mixes that tie until their cash is rounded, the one that's rounded down is used" {
  chain = chain_of("0.01 1 1 1 1\n0.03 1 1 1.01 1.01")
  bends: List<Bend> = [Bend { strike: 1, lots: 1 }, Bend { strike: 3, lots: 1 }]
  target = Fit { level: 2, left_lots: -1, bends, lot_size: 1 }
  doubling = Interest { rate: 100_00, days: 365 }
  costs = [[1, 0], [0, 1]].map(puts => assembly.assemble(target, puts, chain, doubling).cost())
  expect costs == [2_01, 2_00]
  expect construct(:fewest_lots, target, chain, doubling).ticket()?.cost() == 2_00
}
