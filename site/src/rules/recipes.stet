// The different ways to build one line. A recipe only proposes how many puts to hold at each
// strike, and `assemble` sees to it that the payoff is right.
import json { Json }
import ./assembly { Obstacle }
import ./fewest_lots
import ./fit { Bend, Fit, fitted_payoff, is_on_strikes, pays_the_fit }
import ./interest { Interest }
import ./quotes { Chain, ShareQuote, has_both }
import ./splits
import ./ticket { Ticket, is_quoted, true_cost, true_payoff }

part proofs/recipes

pub table Recipe   | title: Str         | summary: Str {
  calls            | "Calls"            | "A call at each bend, with puts only to tilt the left end."
  puts             | "Puts"             | "A put at each bend, with calls only to tilt the right end."
  out_of_the_money | "Out of the money" | "Puts below today’s price, and calls above it."
  fewest_lots      | "Fewest lots"      | "The cheapest mix among those that trade the least."
  with_shares      | "With shares"      | "Puts, then calls, with shares making up the slope."
}

pub Recipe is Json

pub type Outcome = built(Ticket) | blocked(Obstacle)
pub data Construction { key recipe: Recipe, outcome: Outcome }

// These are whole lots of what's quoted, and with their cash they pay the fit at every price.
pub spec fn builds(held: Ticket, fit: Fit, chain: Chain) -> Bool {
  is_quoted(held, chain) and held.lot_size == fit.lot_size and pays_the_fit(held, fit)
}

spec fn options_can_build(fit: Fit, chain: Chain) -> Bool {
  (any strike: Int { has_both(chain, strike) })
    or any held: Ticket { held.shares is none and builds(held, fit, chain) }
}

pub spec fn has_a_way(ways: [Construction]) -> Bool {
  any way in ways { way.outcome is :built(_) }
}

// Tries each recipe.
pub fn ways_to_build(fit: Fit, chain: Chain, interest: Interest) -> List<Construction> {
  proved require is_on_strikes(fit, chain)
  claim result.map(way => way.recipe) == Recipe.all
  claim every way in result {
    if way.outcome is :built(held) { builds(held, fit, chain) and held.interest == interest }
  }

  // The line is only refused if no positions whatever can build it.
  claim every held: Ticket {
    if builds(held, fit, chain) { has_a_way(result) }
  }

  // The page says that a strike with both a call and a put will cure that.
  claim every strike: Int {
    if has_both(chain, strike) { has_a_way(result) }
  }

  // So will a quote for the share.
  claim if chain.share is not none { has_a_way(result) }

  Recipe.all.map(recipe => construct(recipe, fit, chain, interest))
}

pub fn construct(recipe: Recipe, fit: Fit, chain: Chain, interest: Interest) -> Construction {
  claim result.recipe == recipe
  claim if result.outcome is :built(held) {
    is_quoted(held, chain)
      and held.lot_size == fit.lot_size
      and held.interest == interest
      and every price: Int { true_payoff(held, price) == fitted_payoff(fit, price) }
  }

  claim if result.outcome is :built(held) { (held.shares is not none) == (recipe == :with_shares) }

  // The other recipes may be blocked, but this one finds a way whenever options alone have one.
  claim if recipe == :fewest_lots and is_on_strikes(fit, chain) and options_can_build(fit, chain) {
    result.outcome is :built(_)
  }

  // And with a share quoted, this one finds a way unless they do.
  claim if recipe == :with_shares and is_on_strikes(fit, chain) and chain.share is not none {
    result.outcome is :built(_) or options_can_build(fit, chain)
  }

  puts = proposed_puts(recipe, fit, chain, interest)
    else return Construction { recipe, outcome: :blocked(:share_unlisted) }

  prove every other: Ticket {
    if recipe == :fewest_lots
        and is_on_strikes(fit, chain)
        and other.shares is none
        and builds(other, fit, chain) {
      puts.sum() == -fit.left_lots
    }
  } by {
    if not any bend in fit.bends { has_both(chain, bend.strike) } {
      only_share_balances(other, fit, chain, puts)
    }
  }

  share: ShareQuote? = if recipe == :with_shares { chain.share } else { none }
  held = assembly.assemble(fit, puts, chain, interest, share: share) catch obstacle {
    return Construction { recipe, outcome: :blocked(obstacle) }
  }

  if recipe == :with_shares and held.shares is none {
    return Construction { recipe, outcome: :blocked(:needs_no_shares) }
  }

  Construction { recipe, outcome: :built(held) }
}

pub fn Construction.ticket(self) -> Ticket? {
  if @outcome is :built(held) { held } else { none }
}

// `way` is one of these, it can be built, and no other costs less today.
pub spec fn is_cheapest(way: Construction, ways: [Construction]) -> Bool {
  ways.has(way) and way.outcome is :built(held) and every other in ways {
    if other.outcome is :built(rival) { true_cost(held) <= true_cost(rival) }
  }
}

// Of two that cost the same, the one with fewer lots wins, and then the one with less cash.
pub fn cheapest(ways: [Construction]) -> Construction? {
  claim (result is not none) == has_a_way(ways)
  claim if result is some(way) { is_cheapest(way, ways) }

  ranked = ways.filter_map(way => {
    held = try way.ticket()
    some(((held.cost(), held.lots_traded(), held.cash.abs()), way))
  })

  (try ranked.min_by(it => it.0)).1
}

// The cheapest way is used, unless another has been picked and can be built.
pub fn in_use(ways: [Construction], picked: Recipe?) -> Construction? {
  spec can_build_picked = any way in ways { way.recipe == picked and way.outcome is :built(_) }
  claim (result is not none) == has_a_way(ways)
  claim if result is some(way) {
    ways.has(way)
      and way.outcome is :built(_)
      and if can_build_picked { way.recipe == picked } else { is_cheapest(way, ways) }
  }

  if ways.first_where(way => way.recipe == picked and way.outcome is :built(_)) is some(way) {
    return way
  }

  cheapest(ways)
}

// Returns none if the recipe needs the share, and that isn't quoted.
fn proposed_puts(recipe: Recipe, fit: Fit, chain: Chain, interest: Interest) -> List<Int>? {
  bent_at = fit.bends.filter(bend => bend.lots != 0).map(bend => bend.strike)
  match recipe {
    :calls => puts_below(bent_at.first() else chain.at_the_money(), fit)
    :puts => puts_below(bent_at.last() else chain.at_the_money(), fit)
    :out_of_the_money => puts_below(chain.at_the_money(), fit)
    :fewest_lots => fewest_lots.puts(fit, chain, interest)
    :with_shares => splits.puts(fit, chain, try chain.share, interest)
  }
}

// Uses puts below the pivot and calls above it. At the pivot, it uses as many of each as it takes
// to get the slopes right on both sides.
fn puts_below(pivot: Int, fit: Fit) -> List<Int> {
  slope_below = fit.left_lots + fit.bends.filter(bend => bend.strike < pivot).sum(bend => bend.lots)
  fit.bends.map(bend => {
    if bend.strike < pivot { bend.lots } else if bend.strike == pivot { -slope_below } else { 0 }
  })
}
