// What's left of a trade when some of its rows are unticked.
import ./interest { discounted }
import ./quotes { Chain, Quote }
import ./ticket { Position, Ticket, is_quoted, traded_at, true_cost, true_share_cost }

// A row of the positions, known by what it trades. The cash isn't one.
pub type Row = shares | option(Quote)

// Every row starts ticked.
pub type Trial { left_out: Set<Row> }

pub fn Trial.new() -> Trial {
  claim every row: Row { result.is_ticked(row) }

  Trial { left_out: Set() }
}

pub fn Trial.is_ticked(self, row: Row) -> Bool { not @left_out.has(row) }

pub fn Trial.with_tick(take self, row: Row, is_ticked: Bool) -> Trial {
  claim every other: Row {
    result.is_ticked(other) == if other == row { is_ticked } else { (old self).is_ticked(other) }
  }

  if is_ticked { @left_out.swap_remove(row) } else { @left_out.add(row) }
  self
}

// A row costs the ask for each share that it buys, and brings in the bid for each that it sells.
spec fn cost_if_ticked(trial: Trial, it: Position, lot_size: Int) -> Int {
  if not trial.is_ticked(:option(it.quote)) { return 0 }
  lot_size * traded_at(it.lots, it.quote.bid, it.quote.ask)
}

spec fn cost_of_ticked_rows(trial: Trial, whole: Ticket) -> Int {
  (if trial.is_ticked(:shares) { true_share_cost(whole) } else { 0 })
    + whole.positions.sum(it => cost_if_ticked(trial, it, whole.lot_size))
}

pub fn Trial.remains_of(self, whole: Ticket) -> Ticket {
  // Just the ticked rows remain, each of them whole, and nothing else changes.
  claim every it in whole.positions { result.positions.has(it) == @is_ticked(:option(it.quote)) }
  claim every it in result.positions { whole.positions.has(it) }
  claim result.shares == if @is_ticked(:shares) { whole.shares } else { none }
  claim result == Ticket { ..whole, shares: result.shares, positions: result.positions }

  claim if every row: Row { @is_ticked(row) } { result == whole }
  claim true_cost(result)
    == cost_of_ticked_rows(self, whole) + discounted(whole.cash, whole.interest)

  // The claims about the risks ask for this.
  claim every chain: Chain {
    if is_quoted(whole, chain) { is_quoted(result, chain) }
  }

  proof row_costs_add_up(self, whole.positions, whole.lot_size)
  Ticket {
    ..whole,
    shares: if @is_ticked(:shares) { whole.shares } else { none },
    positions: whole.positions.filter(it => @is_ticked(:option(it.quote))),
  }
}

proof fn row_costs_add_up(trial: Trial, positions: [Position], lot_size: Int) {
  spec ticked = positions.filter(it => trial.is_ticked(:option(it.quote)))
  claim lot_size * ticked.sum(it => traded_at(it.lots, it.quote.bid, it.quote.ask))
    == positions.sum(it => cost_if_ticked(trial, it, lot_size))

  if not positions.is_empty() {
    row_costs_add_up(trial, positions[..positions.size - 1], lot_size)
  }
}

pub proof fn ticking_again_restores(trial: Trial, row: Row, whole: Ticket) {
  require trial.is_ticked(row)
  claim trial.with_tick(row, false).with_tick(row, true).remains_of(whole)
    == trial.remains_of(whole)
}

// That goes for any number of rows, ticked in any order.
pub proof fn only_the_ticks_matter(one: Trial, other: Trial, whole: Ticket) {
  require every row: Row { one.is_ticked(row) == other.is_ticked(row) }
  claim one.remains_of(whole) == other.remains_of(whole)
}

// How many of this trade's rows are unticked.
pub fn Trial.count_left_out(self, whole: Ticket) -> Int {
  claim result == row_count(whole) - row_count(@remains_of(whole))

  shares = if whole.shares is none or @is_ticked(:shares) { 0 } else { 1 }
  shares + whole.positions.count(it => not @is_ticked(:option(it.quote)))
}

spec fn row_count(held: Ticket) -> Int {
  held.positions.size + if held.shares is none { 0 } else { 1 }
}
