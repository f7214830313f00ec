// Reads a table of quotes that was pasted from a spreadsheet or typed by hand.
import csv
import unicode
import ./money { Price }
import ./reader/quote_columns { Columns, PriceColumns }
import ./quotes { Chain, Quote, ShareQuote }
import ./reader/sides { Sides }
import ./reader/stray_quotes
import ./reader/pasted { Problem, Row, separators, split_cells, split_rows }
import ./reader/vocabulary { is_empty_cell, is_the_share, is_zero, mentions_the_share, read_kind }

// A row that has a problem gives no quotes. `without_market` counts the options that were left out
// because their bid and ask are both $0.
pub data Reading {
  quotes: List<Quote> = [],
  share: ShareQuote? = none,
  problems: List<Problem> = [],
  without_market: Int = 0,
  is_share_without_market: Bool = false,
}

// Returns none if the table has a mistake, or lists no option.
pub fn Reading.chain(self) -> Chain? {
  if @problems.is_empty() { Chain.from(@quotes, share: @share) } else { none }
}

const columns_hint = "Give the columns as strike, call bid, call ask, put bid, put ask, "
  + "or as type, strike, bid, ask."

const share_hint = "Give the share’s bid and then its ask, as in “share 99.95 100.05”."

const sides_hint = "This title names puts before calls, so it’s unclear which side is which. "
  + "Add a line above the headings with just “Calls Puts”, or “Puts Calls” if the puts are on the "
  + "left."

// The share's row is taken out first, so that it has no say in how the options are laid out.
pub fn read(text: Str) -> Reading {
  var options = "", share_rows = List<Row>()
  for at, line in text.lines() {
    if share_prices(line) is some(cells) {
      share_rows.push(Row { line: at + 1, text: line, cells })
      options.add("\n")
    } else {
      options.add("{line}\n")
    }
  }

  var reading = read_options(options)
  for at, row in share_rows {
    if at > 0 {
      reading.problems.push(row.problem("The share already has a row."))
      continue
    }

    reading.is_share_without_market = row.cells.size == 2 and row.cells.all(cell => is_zero(cell))
    if reading.is_share_without_market { continue }
    reading.share = share_quote(row) catch problem {
      reading.problems.push(problem)
      continue
    }
  }

  if reading.share is not none and reading.quotes.is_empty() and reading.problems.is_empty() {
    reading.problems.push(share_rows[0].problem("The table needs an option as well as the share."))
  }

  reading.problems.sort_by(problem => problem.line)
  reading
}

// Returns the prices on the share's row, or none for any other line. The row is often typed into a
// table that was pasted, so it may be separated in a way of its own.
fn share_prices(line: Str) -> List<Text>? {
  if not mentions_the_share(line) { return none }
  for separator in separators {
    cells = (split_cells(line, separator) catch _ { continue }).filter(cell => cell != "")
    if cells.is_empty() or not is_the_share(cells[0]) { continue }
    prices = cells[1..].filter(cell => not is_empty_cell(cell))

    // A title or a row of headings may start in the same way, as "Stock options" does.
    is_quote = if prices.first() is some(bid) {
      bid.bytes.any(byte => byte.is_digit())
    } else {
      cells.size > 2
    }

    return if is_quote { some(prices) } else { none }
  }

  none
}

// Returns none if both prices are left out.
fn share_quote(row: Row) -> ShareQuote? {
  if row.cells.is_empty() { return none }
  if row.cells.size != 2 { fail row.problem(share_hint) }
  (bid, ask) = (row.price(0, "share’s bid"), row.price(1, "share’s ask"))
  if bid > ask { fail row.problem("The share’s bid is above its ask.") }
  ShareQuote { bid, ask }
}

fn read_options(text: Str) -> Reading {
  rows = split_rows(text) catch problem { return Reading { problems: [problem] } }
  first = rows.first() else return Reading {}

  // A title may stand above the headings, but a row of quotes is never passed over as one. A row
  // of zeros lists no option, so it may stand there too.
  var titles = List<Row>(), zeros = List<Row>()
  for at, row in rows {
    arranged = sides_under(row, titles)
    left = if arranged == :puts_left { quotes.Kind.put } else { quotes.Kind.call }
    if quote_columns.from_headings(row.cells, left) is some(columns) {
      for title in titles {
        if stray_above(title, row, columns) is some(stray) { return Reading { problems: [stray] } }
      }

      if arranged is :puts_mentioned_first(line) {
        return Reading { problems: [Problem { line, message: sides_hint }] }
      }

      if arranged != :in_doubt { return read_rows(zeros + rows[at + 1..], columns) }
    }

    if price_count(row) < pasted.prices_in_a_quote {
      titles.push(row)
    } else if has_only_a_strike(row) {
      zeros.push(row)
    } else {
      break
    }
  }

  if price_count(first) > 0 and quote_columns.from_first_row(first.cells) is some(columns) {
    return read_rows(rows, columns)
  }

  Reading { problems: [first.problem(columns_hint)] }
}

// The titles only have a say if this row has headings that leave the sides open.
fn sides_under(row: Row, titles: [Row]) -> Sides {
  if not quote_columns.leave_sides_open(row.cells) { return :calls_left }
  sides.under(titles)
}

// Returns none if this line, which is above the headings, really is a title.
fn stray_above(row: Row, headings: Row, columns: Columns) -> Problem? {
  quoted = stray_quotes.quoted_in(row.text)
  if quoted == :share { return row.problem(share_hint) }
  if quoted is none and not separators.any(it => fits(row, columns, it)) { return none }
  row.problem(
    "These quotes are above the headings on line {headings.line}. "
      + "Keep one row of headings, at the top, and separate every row’s cells in the same way."
  )
}

// It would give a quote, if it were under the headings and its cells were separated like this.
fn fits(row: Row, columns: Columns, separator: csv.Separator?) -> Bool {
  found = quotes_in(Row { ..row, cells: split_cells(row.text, separator) }, columns, []) catch _ {
    return false
  }

  not found.is_empty()
}

fn read_rows(rows: [Row], columns: Columns) -> Reading {
  whole = rows.filter(row => row.cells.size == columns.count)
  mixed = columns.expiries.filter_map(places => second_expiry(whole, places)).min_by(it => it.line)
  var reading = Reading {}
  for row in rows {
    if mixed is some(problem) and problem.line == row.line {
      reading.problems.push(problem)
      continue
    }

    found = quotes_in(row, columns, reading.quotes) catch problem {
      is_meant_for_share = row.cells.join(" ").words().list().first().map(is_the_share) == true
      reading.problems.push(if is_meant_for_share { row.problem(share_hint) } else { problem })
      continue
    }

    reading.quotes += found
    reading.without_market += columns.prices.count(prices => has_no_market(row, prices))
  }

  reading
}

// Returns the mistake at the first row whose cell in these columns differs from an earlier one.
fn second_expiry(rows: [Row], places: [Size]) -> Problem? {
  var first: Text? = none
  for row in rows {
    for at in places {
      cell = row.cells[at]
      if is_empty_cell(cell) { continue }
      if first is none { first = cell }
      if first is some(expiry) and not unicode.equals_no_case(cell, expiry) {
        return row.problem(
          "There are two expiries, “{expiry}” and “{cell}”. Keep one, and remove the other’s rows."
        )
      }
    }
  }

  none
}

fn quotes_in(row: Row, columns: Columns, earlier: [Quote]) -> List<Quote> {
  if row.cells.size != columns.count {
    fail row.problem("There should be {columns.count} cells, not {row.cells.size}.")
  }

  if columns.prices.all(prices => has_no_prices(row, prices)) { check_for_strays(row, columns) }
  found = columns.prices.filter_map(prices => quote_in(row, columns, prices))
  for quote in found {
    if earlier.any(it => it.kind == quote.kind and it.strike == quote.strike) {
      fail row.problem("The {money.dollars(quote.strike)} {quote.kind.name} is already quoted.")
    }
  }

  found
}

// A row with no prices is passed over, so its other cells mustn't hold quotes. One that names an
// option that isn't listed may have any numbers there.
fn check_for_strays(row: Row, columns: Columns) {
  quoted = stray_quotes.quoted_in(row.text) else return
  if quoted == :share { fail row.problem(share_hint) }
  has_kind = columns.kind.map(at => read_kind(row.cells[at]) is not none) else true
  if not has_kind or money.read_price(row.cells[columns.strike]) is none {
    fail row.problem("These quotes aren’t in the table’s columns. Put each price in its own cell.")
  }
}

// Returns none if both prices are left out or both are $0, which means that the option isn't
// listed.
fn quote_in(row: Row, columns: Columns, prices: PriceColumns) -> Quote? {
  if has_no_prices(row, prices) or has_no_market(row, prices) { return none }
  kind_cell = if columns.kind is some(at) { row.cells[at] } else { "" }
  kind = prices.kind
    else read_kind(kind_cell)
    else fail row.problem("“{kind_cell}” should be call or put.")

  strike = row.price(columns.strike, "strike")
  bid = row.price(prices.bid, "{kind.name}’s bid")
  ask = row.price(prices.ask, "{kind.name}’s ask")
  if strike == 0 { fail row.problem("The strike has to be above zero.") }
  if bid > ask { fail row.problem("The {kind.name}’s bid is above its ask.") }
  Quote { kind, strike, bid, ask }
}

fn has_no_prices(row: Row, prices: PriceColumns) -> Bool {
  is_empty_cell(row.cells[prices.bid]) and is_empty_cell(row.cells[prices.ask])
}

fn has_no_market(row: Row, prices: PriceColumns) -> Bool {
  is_zero(row.cells[prices.bid]) and is_zero(row.cells[prices.ask])
}

fn price_count(row: Row) -> Int { row.cells.count(cell => money.read_price(cell) is not none) }

// All of its prices but one are $0.
fn has_only_a_strike(row: Row) -> Bool {
  row.cells.count(cell => is_zero(cell)) == price_count(row) - 1
}

// Writes quotes as a table that `read` takes back.
pub fn write(chain: Chain) -> Text {
  var text = ""
  if chain.share is some(share) {
    text += aligned(["share", money.plain(share.bid), money.plain(share.ask)])
  }

  text += aligned(["strike", "call_bid", "call_ask", "put_bid", "put_ask"])
  for strike in chain.strikes() {
    prices = quotes.Kind.all.flat_map(kind => price_cells(chain.find(kind, strike)))
    text += aligned([money.plain(strike)] + prices)
  }

  text
}

fn price_cells(listed: Quote?) -> List<Text> {
  quote = listed else return ["-", "-"]
  [money.plain(quote.bid), money.plain(quote.ask)]
}

fn aligned(cells: [Text]) -> Text { cells.map(cell => cell.pad_start(9)).join(" ") + "\n" }
