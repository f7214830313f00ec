// The different ways to build one line. A recipe only proposes how many puts to hold at each
// strike, and `assemble` sees to it that the payoff is right.
import ./assembly { Obstacle }
import ./fewest_lots
import ./fit { Bend, Fit, fitted_payoff }
import ./quotes { Chain }
import ./ticket { Ticket, true_cost, true_payoff }

pub table Recipe   | title: Str         | summary: Str {
  calls            | "Calls"            | "A call at each bend, with puts only to tilt the left end."
  puts             | "Puts"             | "A put at each bend, with calls only to tilt the right end."
  out_of_the_money | "Out of the money" | "Puts below today’s price, and calls above it."
  fewest_lots      | "Fewest lots"      | "The cheapest mix among those that trade the least."
}

pub type Outcome = built(Ticket) | blocked(Obstacle)
pub data Construction { key recipe: Recipe, outcome: Outcome }

pub fn construct(recipe: Recipe, fit: Fit, chain: Chain) -> Construction {
  claim if result.outcome is :built(held) {
    (every position in held.positions { chain.quotes.has(position.quote) })
      and every price: Int { true_payoff(held, price) == fitted_payoff(fit, price) }
  }

  held = assembly.assemble(fit, proposed_puts(recipe, fit, chain), chain) catch obstacle {
    return Construction { recipe, outcome: :blocked(obstacle) }
  }

  Construction { recipe, outcome: :built(held) }
}

pub fn Construction.ticket(self) -> Ticket? {
  if @outcome is :built(held) { held } else { none }
}

// `way` is one of these, it can be built, and no other costs less.
pub spec fn is_cheapest(way: Construction, ways: [Construction]) -> Bool {
  ways.has(way) and way.outcome is :built(held) and every other in ways {
    if other.outcome is :built(rival) { true_cost(held) <= true_cost(rival) }
  }
}

// Of two that cost the same, the one with fewer lots wins, and then the one with less cash.
pub fn cheapest(ways: [Construction]) -> Construction? {
  claim (result is none) == (every way in ways { way.outcome is :blocked(_) })
  claim if result is some(way) { is_cheapest(way, ways) }

  ranked = ways.filter_map(way => {
    held = try way.ticket()
    some(((held.cost(), held.lots_traded(), held.cash.abs()), way))
  })

  (try ranked.min_by(it => it.0)).1
}

// The cheapest way is used, unless another has been picked and can be built.
pub fn in_use(ways: [Construction], picked: Recipe?) -> Construction? {
  spec can_build_picked = any way in ways { way.recipe == picked and way.outcome is :built(_) }
  claim (result is none) == (every way in ways { way.outcome is :blocked(_) })
  claim if result is some(way) {
    ways.has(way)
      and way.outcome is :built(_)
      and if can_build_picked { way.recipe == picked } else { is_cheapest(way, ways) }
  }

  if ways.first_where(way => way.recipe == picked and way.outcome is :built(_)) is some(way) {
    return way
  }

  cheapest(ways)
}

fn proposed_puts(recipe: Recipe, fit: Fit, chain: Chain) -> List<Int> {
  middle = chain.at_the_money()
  bent_at = fit.bends.filter(bend => bend.lots != 0).map(bend => bend.strike)
  match recipe {
    :calls => puts_below(bent_at.first() else middle, fit)
    :puts => puts_below(bent_at.last() else middle, fit)
    :out_of_the_money => puts_below(middle, fit)
    :fewest_lots => fewest_lots.puts(fit, chain)
  }
}

// Uses puts below the pivot and calls above it. At the pivot, it uses as many of each as it takes
// to get the slopes right on both sides.
fn puts_below(pivot: Int, fit: Fit) -> List<Int> {
  slope_below = fit.left_lots + fit.bends.filter(bend => bend.strike < pivot).sum(bend => bend.lots)
  fit.bends.map(bend => {
    if bend.strike < pivot { bend.lots } else if bend.strike == pivot { -slope_below } else { 0 }
  })
}
