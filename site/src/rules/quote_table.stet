// Reads a table of quotes that was pasted from a spreadsheet or typed by hand. Its steps are in
// reader/.
import ./money
import ./quotes { Chain, Quote, ShareQuote }
import ./reader/expiries
import ./reader/layout { Layout }
import ./reader/option_row
import ./reader/pasted { Problem, Row }
import ./reader/quote_columns { Columns }
import ./reader/share_row { share_hint }
import ./reader/stray_quotes

// A row that has a problem gives no quotes. `without_market` counts the options that aren't listed
// because their bid and ask are both $0.
pub data Reading {
  quotes: List<Quote> = [],
  share: ShareQuote? = none,
  problems: List<Problem> = [],
  without_market: Int = 0,
  is_share_without_market: Bool = false,
}

// Returns none if the table has a mistake, or lists no option.
pub fn Reading.chain(self) -> Chain? {
  if @problems.is_empty() { Chain.from(@quotes, share: @share) } else { none }
}

// The share's row is taken out first, so that it has no say in how the options are laid out.
pub fn read(text: Str) -> Reading {
  (share_rows, rest) = share_row.take_out(text)
  var reading = read_options(rest) catch problem { Reading { problems: [problem] } }
  reading.add_share(share_rows)
  reading.problems.sort_by(problem => problem.line)
  reading
}

// Fails if the table as a whole can't be read. Otherwise each row is read, or gives one problem.
fn read_options(text: Str) -> Reading {
  Layout { columns, rows } = layout.of(pasted.split_rows(text)) else return Reading {}
  mismatch = expiries.first_mismatch(rows, columns)
  var reading = Reading {}
  for row in rows {
    if mismatch is some(problem) and problem.line == row.line {
      reading.problems.push(problem)
      continue
    }

    reading.add_options(row, columns) catch problem {
      reading.problems.push(
        if share_row.seems_meant(row) { row.problem(share_hint) } else { problem }
      )
    }
  }

  reading
}

// If the row has a mistake, this fails with it and adds nothing.
fn Reading.add_options(edit self, row: Row, columns: Columns) {
  found = option_row.quotes_in(row, columns)
  stray_quotes.check_among_rows(row, columns)
  for quote in found {
    if @quotes.any(it => it.kind == quote.kind and it.strike == quote.strike) {
      fail row.problem("The {money.dollars(quote.strike)} {quote.kind.name} is already quoted.")
    }
  }

  @quotes += found
  @without_market += option_row.count_without_market(row, columns)
}

fn Reading.add_share(edit self, rows: [Row]) {
  first = rows.first() else return
  for extra in rows[1..] {
    @problems.push(extra.problem("The share already has a row."))
  }

  @is_share_without_market = share_row.has_no_market(first)
  @share = share_row.quote_in(first) catch problem { return @problems.push(problem) }
  if @share is not none and @quotes.is_empty() and @problems.is_empty() {
    @problems.push(first.problem("The table needs an option as well as the share."))
  }
}
