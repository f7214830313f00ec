// The row that quotes the share itself, as in "share 99.95 100.05".
import ../quotes { ShareQuote }
import ./pasted { Row, separators, split_cells }
import ./vocabulary { is_empty_cell, is_the_share, is_zero, mentions_the_share }

pub const share_hint = "Give the share’s bid and then its ask, as in “share 99.95 100.05”."

// Returns the share's rows, whose cells are just their prices, and the rest of the text. That has a
// blank line for each of them, so that the other lines keep their numbers.
pub fn take_out(text: Str) -> (List<Row>, Text) {
  var rows = List<Row>(), rest = ""
  for at, line in text.lines() {
    if prices_on(line) is some(cells) {
      rows.push(Row { line: at + 1, text: line, cells })
      rest.add("\n")
    } else {
      rest.add("{line}\n")
    }
  }

  (rows, rest)
}

// Returns the prices on the share's row, or none for any other line. The row is often typed into a
// table that was pasted, so it may be separated in a way of its own.
fn prices_on(line: Str) -> List<Text>? {
  if not mentions_the_share(line) { return none }
  for separator in separators {
    cells = (split_cells(line, separator) catch _ { continue }).filter(cell => cell != "")
    if cells.is_empty() or not is_the_share(cells[0]) { continue }
    prices = cells[1..].filter(cell => not is_empty_cell(cell))

    // A title or a row of headings may start in the same way, as "Stock options" does.
    is_quote = if prices.first() is some(bid) {
      bid.bytes.any(byte => byte.is_digit())
    } else {
      cells.size > 2
    }

    return if is_quote { some(prices) } else { none }
  }

  none
}

pub fn has_no_market(row: Row) -> Bool { row.cells.size == 2 and row.cells.all(is_zero) }

// Returns none if the row has no prices, or both are $0.
pub fn quote_in(row: Row) -> ShareQuote? {
  if row.cells.is_empty() or has_no_market(row) { return none }
  if row.cells.size != 2 { fail row.problem(share_hint) }
  (bid, ask) = (row.price(0, "share’s bid"), row.price(1, "share’s ask"))
  if bid > ask { fail row.problem("The share’s bid is above its ask.") }
  ShareQuote { bid, ask }
}

// This is for a row that `take_out` left among the options, and that can't be read as one of them.
pub fn seems_meant(row: Row) -> Bool {
  row.cells.join(" ").words().list().first().map(is_the_share) == true
}
