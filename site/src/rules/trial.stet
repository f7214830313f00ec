// What's left of a trade when some of its rows are unticked.
import ./interest { discounted }
import ./quotes { Chain, Quote }
import ./ticket { Ticket, is_quoted, true_cost }

// A row of the positions, known by what it trades. The cash isn't one.
pub type Row = shares | option(Quote)

// Every row starts ticked.
pub type Trial { left_out: Set<Row> }

pub fn Trial.new() -> Trial {
  claim every row: Row { result.is_ticked(row) }

  Trial { left_out: Set() }
}

pub fn Trial.is_ticked(self, row: Row) -> Bool { not @left_out.has(row) }

pub fn Trial.with_tick(take self, row: Row, is_ticked: Bool) -> Trial {
  claim every other: Row {
    result.is_ticked(other) == if other == row { is_ticked } else { (old self).is_ticked(other) }
  }

  if is_ticked { @left_out.swap_remove(row) } else { @left_out.add(row) }
  self
}

spec fn cost_of_ticked_rows(trial: Trial, whole: Ticket) -> Int {
  (if trial.is_ticked(:shares) { whole.share_cost() } else { 0 }) + whole.positions.sum(it => {
    if trial.is_ticked(:option(it.quote)) { it.cost(whole.lot_size) } else { 0 }
  })
}

pub fn Trial.remains_of(self, whole: Ticket) -> Ticket {
  // Just the ticked rows remain, each of them whole, and nothing else changes.
  claim every it in whole.positions { result.positions.has(it) == @is_ticked(:option(it.quote)) }
  claim every it in result.positions { whole.positions.has(it) }
  claim result.shares == if @is_ticked(:shares) { whole.shares } else { none }
  claim result == Ticket { ..whole, shares: result.shares, positions: result.positions }

  claim if every row: Row { @is_ticked(row) } { result == whole }
  claim true_cost(result)
    == cost_of_ticked_rows(self, whole) + discounted(whole.cash, whole.interest)

  // The claims about the risks ask for this.
  claim every chain: Chain {
    if is_quoted(whole, chain) { is_quoted(result, chain) }
  }

  Ticket {
    ..whole,
    shares: if @is_ticked(:shares) { whole.shares } else { none },
    positions: whole.positions.filter(it => @is_ticked(:option(it.quote))),
  }
}

pub proof fn ticking_again_restores(trial: Trial, row: Row, whole: Ticket) {
  require trial.is_ticked(row)
  claim trial.with_tick(row, false).with_tick(row, true).remains_of(whole)
    == trial.remains_of(whole)
}

// That goes for any number of rows, ticked in any order.
pub proof fn only_the_ticks_matter(one: Trial, other: Trial, whole: Ticket) {
  require every row: Row { one.is_ticked(row) == other.is_ticked(row) }
  claim one.remains_of(whole) == other.remains_of(whole)
}

// How many of this trade's rows are unticked.
pub fn Trial.count_left_out(self, whole: Ticket) -> Int {
  claim result == row_count(whole) - row_count(@remains_of(whole))

  shares = if whole.shares is none or @is_ticked(:shares) { 0 } else { 1 }
  shares + whole.positions.count(it => not @is_ticked(:option(it.quote)))
}

spec fn row_count(held: Ticket) -> Int {
  held.positions.size + if held.shares is none { 0 } else { 1 }
}
