// The different ways to build one line. A recipe only proposes how many puts to hold at each
// strike, and `assemble` sees to it that the payoff is right.
import ./assembly { Obstacle }
import ./fewest_lots
import ./fit { Bend, Fit, fitted_payoff }
import ./quotes { Chain }
import ./ticket { Ticket, true_payoff }

pub table Recipe   | title: Str         | summary: Str {
  calls            | "Calls"            | "A call at each bend, with puts only to tilt the left end."
  puts             | "Puts"             | "A put at each bend, with calls only to tilt the right end."
  out_of_the_money | "Out of the money" | "Puts below today’s price, and calls above it."
  fewest_lots      | "Fewest lots"      | "The cheapest mix among those that trade the least."
}

pub type Outcome = built(Ticket) | blocked(Obstacle)
pub data Construction { key recipe: Recipe, outcome: Outcome }

pub fn construct(recipe: Recipe, fit: Fit, chain: Chain) -> Construction {
  claim if result.outcome is :built(held) {
    (every position in held.positions { chain.quotes.has(position.quote) })
      and every price: Int { true_payoff(held, price) == fitted_payoff(fit, price) }
  }

  held = assembly.assemble(fit, proposed_puts(recipe, fit, chain), chain) catch obstacle {
    return Construction { recipe, outcome: :blocked(obstacle) }
  }

  Construction { recipe, outcome: :built(held) }
}

pub fn Construction.ticket(self) -> Ticket? {
  if @outcome is :built(held) { held } else { none }
}

// Of two that cost the same, the one with fewer lots wins, and then the one with less cash.
pub fn cheapest(constructions: [Construction]) -> Recipe? {
  ranked = constructions.filter_map(it => {
    held = try it.ticket()
    some(((held.cost(), held.lots_traded(), held.cash.abs()), it.recipe))
  })

  ranked.min_by(it => it.0).map(it => it.1)
}

fn proposed_puts(recipe: Recipe, fit: Fit, chain: Chain) -> List<Int> {
  middle = chain.at_the_money()
  bent_at = fit.bends.filter(bend => bend.lots != 0).map(bend => bend.strike)
  match recipe {
    :calls => puts_below(bent_at.first() else middle, fit)
    :puts => puts_below(bent_at.last() else middle, fit)
    :out_of_the_money => puts_below(middle, fit)
    :fewest_lots => fewest_lots.puts(fit, chain)
  }
}

// Uses puts below the pivot and calls above it. At the pivot, it uses as many of each as it takes
// to get the slopes right on both sides.
fn puts_below(pivot: Int, fit: Fit) -> List<Int> {
  slope_below = fit.left_lots + fit.bends.filter(bend => bend.strike < pivot).sum(bend => bend.lots)
  fit.bends.map(bend => {
    if bend.strike < pivot { bend.lots } else if bend.strike == pivot { -slope_below } else { 0 }
  })
}
