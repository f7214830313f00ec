// Corners only moves each turn to its nearest strike, so it loses the step between two that share
// one.
import ./drawing { Turn }
import ./quotes { Chain, is_nearest_strike }
import ./work { Work }

pub data LostStep { from: Turn, to: Turn, strike: Int }

// The turns differ in height, lie within the strikes, and are both nearest to this one.
spec fn is_lost(step: LostStep, chain: Chain) -> Bool {
  step.from.payoff != step.to.payoff
    and (any quote in chain.quotes { quote.strike <= step.from.price })
    and (any quote in chain.quotes { step.to.price <= quote.strike })
    and is_nearest_strike(chain, step.from.price, step.strike)
    and is_nearest_strike(chain, step.to.price, step.strike)
}

// Of two that are as tall, this returns the one at the lower prices.
pub fn tallest(work: Work) -> LostStep? {
  spec neighbors = work.drawn.turns()
  claim if result is some(step) {
    work.method == :each_corner and any at in 1..neighbors.size {
      between(neighbors[at - 1], neighbors[at], work.chain) == step
    }
  }

  claim every at in 1..neighbors.size {
    if work.method == :each_corner
        and between(neighbors[at - 1], neighbors[at], work.chain) is some(other) {
      result is some(step)
        and step.height() >= other.height()
        and (step.height() > other.height() or step.from.price <= other.from.price)
    }
  }

  if work.method != :each_corner { return none }
  turns = work.drawn.turns()
  var found = List<LostStep>()
  for at in 1..turns.size {
    invariant every step in found {
      any done in 1..at { between(turns[done - 1], turns[done], work.chain) == step }
    }

    invariant every done in 1..at {
      if between(turns[done - 1], turns[done], work.chain) is some(step) { found.has(step) }
    }

    if between(turns[at - 1], turns[at], work.chain) is some(step) { found.push(step) }
  }

  found.min_by(step => (-step.height(), step.from.price))
}

fn between(from: Turn, to: Turn, chain: Chain) -> LostStep? {
  claim if result is some(step) { step.from == from and step.to == to and is_lost(step, chain) }
  claim every strike: Int {
    if is_lost(LostStep { from, to, strike }, chain) { result is not none }
  }

  (strikes, strike) = (chain.strikes(), chain.nearest_strike(from.price))
  if from.price < strikes[0] or to.price > strikes[strikes.size - 1] { return none }
  if from.payoff == to.payoff or chain.nearest_strike(to.price) != strike { return none }
  LostStep { from, to, strike }
}

fn LostStep.height(self) -> Int { (@to.payoff - @from.payoff).abs() }
