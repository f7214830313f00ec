// Reads a table of quotes that was pasted from a spreadsheet or typed by hand.
import csv
import ./money
import ./quotes { Chain, Quote, ShareQuote }
import ./reader/expiries
import ./reader/option_row
import ./reader/pasted { Problem, Row, separators, split_cells, split_rows }
import ./reader/quote_columns { Columns }
import ./reader/share_row { share_hint }
import ./reader/sides { Sides }
import ./reader/stray_quotes
import ./reader/vocabulary { is_zero, read_kind }

// A row that has a problem gives no quotes. `without_market` counts the options that were left out
// because their bid and ask are both $0.
pub data Reading {
  quotes: List<Quote> = [],
  share: ShareQuote? = none,
  problems: List<Problem> = [],
  without_market: Int = 0,
  is_share_without_market: Bool = false,
}

// Returns none if the table has a mistake, or lists no option.
pub fn Reading.chain(self) -> Chain? {
  if @problems.is_empty() { Chain.from(@quotes, share: @share) } else { none }
}

const columns_hint = "Give the columns as strike, call bid, call ask, put bid, put ask, "
  + "or as type, strike, bid, ask."

const sides_hint = "This title names puts before calls, so it’s unclear which side is which. "
  + "Add a line above the headings with just “Calls Puts”, or “Puts Calls” if the puts are on the "
  + "left."

// The share's row is taken out first, so that it has no say in how the options are laid out.
pub fn read(text: Str) -> Reading {
  (share_rows, rest) = share_row.take_out(text)
  var reading = read_options(rest)
  reading.add_share(share_rows)
  reading.problems.sort_by(problem => problem.line)
  reading
}

fn Reading.add_share(edit self, rows: [Row]) {
  first = rows.first() else return
  for extra in rows[1..] {
    @problems.push(extra.problem("The share already has a row."))
  }

  @is_share_without_market = share_row.has_no_market(first)
  @share = share_row.quote_in(first) catch problem { return @problems.push(problem) }
  if @share is not none and @quotes.is_empty() and @problems.is_empty() {
    @problems.push(first.problem("The table needs an option as well as the share."))
  }
}

fn read_rows(rows: [Row], columns: Columns) -> Reading {
  mismatch = expiries.first_mismatch(rows, columns)
  var reading = Reading {}
  for row in rows {
    if mismatch is some(problem) and problem.line == row.line {
      reading.problems.push(problem)
      continue
    }

    reading.add_options(row, columns) catch problem {
      reading.problems.push(
        if share_row.seems_meant(row) { row.problem(share_hint) } else { problem }
      )
    }
  }

  reading
}

// If the row has a mistake, this fails with it and adds nothing.
fn Reading.add_options(edit self, row: Row, columns: Columns) {
  found = option_row.quotes_in(row, columns)
  if option_row.has_no_prices(row, columns) { check_for_strays(row, columns) }
  for quote in found {
    if @quotes.any(it => it.kind == quote.kind and it.strike == quote.strike) {
      fail row.problem("The {money.dollars(quote.strike)} {quote.kind.name} is already quoted.")
    }
  }

  @quotes += found
  @without_market += option_row.count_without_market(row, columns)
}

fn read_options(text: Str) -> Reading {
  rows = split_rows(text) catch problem { return Reading { problems: [problem] } }
  first = rows.first() else return Reading {}

  // A title may stand above the headings, but a row of quotes is never passed over as one. A row
  // of zeros lists no option, so it may stand there too.
  var titles = List<Row>(), zeros = List<Row>()
  for at, row in rows {
    arranged = sides_under(row, titles)
    left = if arranged == :puts_left { quotes.Kind.put } else { quotes.Kind.call }
    if quote_columns.from_headings(row.cells, left) is some(columns) {
      for title in titles {
        if stray_above(title, row, columns) is some(stray) { return Reading { problems: [stray] } }
      }

      if arranged is :puts_mentioned_first(line) {
        return Reading { problems: [Problem { line, message: sides_hint }] }
      }

      if arranged != :in_doubt { return read_rows(zeros + rows[at + 1..], columns) }
    }

    if price_count(row) < pasted.prices_in_a_quote {
      titles.push(row)
    } else if has_only_a_strike(row) {
      zeros.push(row)
    } else {
      break
    }
  }

  if price_count(first) > 0 and quote_columns.from_first_row(first.cells) is some(columns) {
    return read_rows(rows, columns)
  }

  Reading { problems: [first.problem(columns_hint)] }
}

// The titles only have a say if this row has headings that leave the sides open.
fn sides_under(row: Row, titles: [Row]) -> Sides {
  if not quote_columns.leave_sides_open(row.cells) { return :calls_left }
  sides.under(titles)
}

// Returns none if this line, which is above the headings, really is a title.
fn stray_above(row: Row, headings: Row, columns: Columns) -> Problem? {
  quoted = stray_quotes.quoted_in(row.text)
  if quoted == :share { return row.problem(share_hint) }
  if quoted is none and not separators.any(it => fits(row, columns, it)) { return none }
  row.problem(
    "These quotes are above the headings on line {headings.line}. "
      + "Keep one row of headings, at the top, and separate every row’s cells in the same way."
  )
}

// It would give a quote, if it were under the headings and its cells were separated like this.
fn fits(row: Row, columns: Columns, separator: csv.Separator?) -> Bool {
  found = option_row.quotes_in(
    Row { ..row, cells: split_cells(row.text, separator) },
    columns,
  ) catch _ {
    return false
  }

  not found.is_empty()
}

// A row with no prices is passed over, so its other cells mustn't hold quotes. One that names an
// option that isn't listed may have any numbers there.
fn check_for_strays(row: Row, columns: Columns) {
  quoted = stray_quotes.quoted_in(row.text) else return
  if quoted == :share { fail row.problem(share_hint) }
  has_kind = columns.kind.map(at => read_kind(row.cells[at]) is not none) else true
  if not has_kind or money.read_price(row.cells[columns.strike]) is none {
    fail row.problem("These quotes aren’t in the table’s columns. Put each price in its own cell.")
  }
}

fn price_count(row: Row) -> Int { row.cells.count(cell => money.read_price(cell) is not none) }

// All of its prices but one are $0.
fn has_only_a_strike(row: Row) -> Bool {
  row.cells.count(cell => is_zero(cell)) == price_count(row) - 1
}
