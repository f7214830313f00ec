// The analyst's work, and what follows from it.
import ./rules/fit
import ./rules/recipes { Recipe }
import ./rules/work

pub var current = work.first()

pub live fitted = fit.of(@current.drawn, @current.chain, @current.lot_size, @current.method)
pub live constructions = Recipe.all.map(it => recipes.construct(it, @fitted, @current.chain))
pub live cheapest = recipes.cheapest(@constructions)

// The positions that every figure and line on the page comes from. There are none if the line
// needs an option that isn't listed.
pub live built = @constructions.first_where(it => it.recipe == @cheapest)?.ticket()
