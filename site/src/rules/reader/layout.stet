// Finds a table's columns and the rows to read, passing over any titles above its headings.
import ../quotes { Kind }
import ./pasted { Problem, Row }
import ./quote_columns { Columns }
import ./sides { Sides }
import ./stray_quotes

pub data Layout { columns: Columns, rows: List<Row> }

// They're in doubt if they leave it to the titles which side has the calls, and those don't settle
// it.
type Headings = usable(Columns) | in_doubt | missing

pub const columns_hint = "Give the columns as strike, call bid, call ask, put bid, put ask, "
  + "or as type, strike, bid, ask."

pub const sides_hint = "This title names puts before calls, so it’s unclear which side is which. "
  + "Add a line above the headings with just “Calls Puts”, or “Puts Calls” if the puts are on the "
  + "left."

// Returns none if there are no rows, and fails with the mistake if the table is refused as a whole.
pub fn of(rows: [Row]) -> Layout? {
  first = try rows.first()
  (headings, to_read) = find_headings(rows)
  columns = match (headings, quote_columns.from_first_row(first.cells)) {
    (:usable(named), _) => named
    (:missing, some(guessed)) => guessed

    // The first title could pass for a row. The headings can't, so the table is refused at them.
    (:in_doubt, some(guessed)) => guessed
    (:in_doubt | :missing, none) => fail first.problem(columns_hint)
  }

  Layout { columns, rows: to_read }
}

// Looks no further than the first row of quotes. It looks past headings that are in doubt, since
// later ones may be usable. Without usable ones, every row is still to be read.
fn find_headings(rows: [Row]) -> (Headings, List<Row>) {
  var titles = List<Row>(), zeros = List<Row>(), so_far = Headings.missing
  for at, row in rows {
    match as_headings(row, titles) {
      :usable(columns) => return (:usable(columns), zeros + rows[at + 1..])
      :in_doubt => so_far = :in_doubt
      :missing => {}
    }

    match stray_quotes.before_headings(row) {
      :title => titles.push(row)
      :zeros => zeros.push(row)
      :quotes => break
    }
  }

  (so_far, rows)
}

// Fails if this row has headings, and one of the titles above it gets the table refused.
fn as_headings(row: Row, titles: [Row]) -> Headings {
  are_open = quote_columns.leave_sides_open(row.cells)
  arranged = if are_open { sides.under(titles) } else { Sides.calls_left }
  left = if arranged == :puts_left { Kind.put } else { Kind.call }
  columns = quote_columns.from_headings(row.cells, left) else return :missing
  for title in titles { stray_quotes.check_above_headings(title, row, columns) }
  match arranged {
    :calls_left | :puts_left => :usable(columns)
    :in_doubt => :in_doubt
    :puts_mentioned_first(line) => fail Problem { line, message: sides_hint }
  }
}
