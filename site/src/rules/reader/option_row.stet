// Reads the options in one row, once the columns are known.
import ../quotes { Quote }
import ./pasted { Row }
import ./quote_columns { Columns, PriceColumns }
import ./vocabulary { is_empty_cell, is_zero, read_kind }

// Fails with the row's first mistake.
pub fn quotes_in(row: Row, columns: Columns) -> List<Quote> {
  if row.cells.size != columns.count {
    fail row.problem("There should be {columns.count} cells, not {row.cells.size}.")
  }

  columns.prices.filter_map(prices => quote_in(row, columns, prices))
}

// Returns none if both prices are empty or both are $0, which means that the option isn't listed.
fn quote_in(row: Row, columns: Columns, prices: PriceColumns) -> Quote? {
  if are_empty(row, prices) or are_zero(row, prices) { return none }
  kind_cell = if columns.kind is some(at) { row.cells[at] } else { "" }
  kind = prices.kind
    else read_kind(kind_cell)
    else fail row.problem("“{kind_cell}” should be call or put.")

  strike = row.price(columns.strike, "strike")
  bid = row.price(prices.bid, "{kind.name}’s bid")
  ask = row.price(prices.ask, "{kind.name}’s ask")
  if strike == 0 { fail row.problem("The strike has to be above zero.") }
  if bid > ask { fail row.problem("The {kind.name}’s bid is above its ask.") }
  Quote { kind, strike, bid, ask }
}

pub fn has_no_prices(row: Row, columns: Columns) -> Bool {
  columns.prices.all(prices => are_empty(row, prices))
}

pub fn count_without_market(row: Row, columns: Columns) -> Int {
  columns.prices.count(prices => are_zero(row, prices))
}

fn are_empty(row: Row, prices: PriceColumns) -> Bool {
  is_empty_cell(row.cells[prices.bid]) and is_empty_cell(row.cells[prices.ask])
}

fn are_zero(row: Row, prices: PriceColumns) -> Bool {
  is_zero(row.cells[prices.bid]) and is_zero(row.cells[prices.ask])
}
