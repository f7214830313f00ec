// Sees that a table has one expiry.
import unicode
import ./pasted { Problem, Row }
import ./quote_columns { Columns }
import ./vocabulary { is_empty_cell }

// Returns the mistake at the first row whose expiry differs from an earlier one. A row with the
// wrong number of cells has a mistake of its own, and isn't compared.
pub fn first_mismatch(rows: [Row], columns: Columns) -> Problem? {
  whole = rows.filter(row => row.cells.size == columns.count)
  columns.expiries.filter_map(places => mismatch_in(whole, places)).min_by(it => it.line)
}

fn mismatch_in(rows: [Row], places: [Size]) -> Problem? {
  var first: Text? = none
  for row in rows {
    for at in places {
      cell = row.cells[at]
      if is_empty_cell(cell) { continue }
      if first is none { first = cell }
      if first is some(expiry) and not unicode.equals_no_case(cell, expiry) {
        return row.problem(
          "There are two expiries, “{expiry}” and “{cell}”. Keep one, and remove the other’s rows."
        )
      }
    }
  }

  none
}
