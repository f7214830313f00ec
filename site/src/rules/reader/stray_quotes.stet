// Tells a row of quotes from a title, so that no quote is passed over as one. The reader asks in
// three places, and the three public functions here are all of its answers.
import csv
import ../money
import ./option_row
import ./pasted { Row, cut_at, is_between_cells, prices_in_a_quote, separators, split_cells }
import ./quote_columns { Columns }
import ./share_row { share_hint }
import ./vocabulary { is_empty_cell, is_zero, read_kind, resembles_the_share }

// A row of zeros has a strike but lists no option, so it may stand above the headings.
pub type Line = title | zeros | quotes

type Quoted = option | share

type Word = whole | decimal | name(Quoted) | other

// While the headings are still to be found, a line can only be judged by the prices in its cells.
pub fn before_headings(row: Row) -> Line {
  prices = row.cells.count(cell => money.read_price(cell) is not none)
  if prices < prices_in_a_quote { return :title }
  if row.cells.count(cell => is_zero(cell)) == prices - 1 { :zeros } else { :quotes }
}

// Once they're found, this fails if what was taken for a title has quotes after all: either its
// words read as quotes, or it would give one under the headings with some separator.
pub fn check_above_headings(title: Row, headings: Row, columns: Columns) {
  quoted = quoted_in(title.text)
  if quoted == :share { fail title.problem(share_hint) }
  if quoted == :option or separators.any(it => gives_a_quote(title, columns, it)) {
    fail title.problem(
      "These quotes are above the headings on line {headings.line}. "
        + "Keep one row of headings, at the top, and separate every row’s cells in the same way."
    )
  }
}

// Among the rows, one with no prices is passed over, so this fails if its words read as quotes. One
// that names an option that isn't listed may have any numbers in its other cells.
pub fn check_among_rows(row: Row, columns: Columns) {
  if not option_row.has_no_prices(row, columns) { return }
  quoted = quoted_in(row.text) else return
  if quoted == :share { fail row.problem(share_hint) }
  has_kind = columns.kind.map(at => read_kind(row.cells[at]) is not none) else true
  if not has_kind or money.read_price(row.cells[columns.strike]) is none {
    fail row.problem("These quotes aren’t in the table’s columns. Put each price in its own cell.")
  }
}

fn gives_a_quote(row: Row, columns: Columns, separator: csv.Separator?) -> Bool {
  cells = split_cells(row.text, separator) catch _ { return false }
  found = option_row.quotes_in(Row { ..row, cells }, columns) catch _ { return false }
  not found.is_empty()
}

// Judges a line by its words alone, whatever separates them, and returns none if it may be a title.
// Titles have numbers too, as "XYZ options, March 19, 2027, 90 days" does.
fn quoted_in(line: Str) -> Quoted? {
  words = pieces_of(line).filter_map(piece => read_word(piece))
  if not has_prices(words) { return none }
  if words.has(:name(:share)) and not words.has(:name(:option)) { :share } else { :option }
}

// Looks at each stretch of numbers and names that no other word interrupts.
fn has_prices(words: [Word]) -> Bool {
  var start = 0
  for end in 0..=words.size {
    if end < words.size and words[end] != :other { continue }
    stretch = words[start..end]
    if has_numbers_side_by_side(stretch) {
      if end == words.size and (start == 0 or stretch[0] is :name(_)) { return true }
      is_named = stretch[0] is :name(_) or stretch.has(:name(:option))
      decimals = stretch.count(word => word == :decimal)
      if are_prices(stretch.count(is_number), decimals, is_named) { return true }
    }

    start = end + 1
  }

  false
}

// Among other words, it takes more than a date would have.
table are_prices(numbers: Int, decimals: Int, is_named: Bool) -> Bool {
  _   | 2.. | _    => true
  3.. | 1.. | _    => true
  3.. | _   | true => true
  5.. | _   | _    => true
  _   | _   | _    => false
}

fn has_numbers_side_by_side(words: [Word]) -> Bool {
  for at in 1..words.size {
    if is_number(words[at - 1]) and is_number(words[at]) { return true }
  }

  false
}

fn is_number(word: Word) -> Bool { word is :whole | :decimal }

// Returns none for what may stand between the prices in a row.
fn read_word(piece: Str) -> Word? {
  if read_number(piece) is some(number) { return number }
  if is_empty_cell(piece) { return none }
  if piece.lower_ascii() is "bid" | "ask" | "offer" | "strike" | "price" { return none }
  if resembles_the_share(piece) { return :name(:share) }
  if read_kind(piece) is none { :other } else { :name(:option) }
}

// This is looser than `money.read_price`, since a row with a mistake is no title either. It takes
// any size, any decimals, and anything before the first comma of its thousands, as in "0,125". But
// it stops at millions, since "90,120,125,110" is a row with commas between its cells.
fn read_number(piece: Str) -> Word? {
  if not piece.bytes.all(byte => "0123456789.,".has(byte)) { return none }
  if not piece.bytes.any(byte => byte.is_digit()) { return none }
  (whole, fraction) = piece.cut('.')
  if fraction is some(digits) and (digits.has('.') or digits.has(',')) { return none }
  commas = whole.bytes.count(byte => byte == ',')
  if commas <= 2 and money.has_commas_by_threes(whole) {
    return if fraction is none { :whole } else { :decimal }
  }

  if commas == 1 and fraction is none { :decimal } else { none }
}

// Cuts a line so that each number stands whole and bare. So unlike a title's words, its pieces keep
// a comma that's in a number, and lose the signs and the wide spaces that are around one.
fn pieces_of(line: Str) -> List<Text> {
  var pieces = List<Text>()
  for word in cut_at(line, is_beside_a_number) {
    bare = word.strip_suffix(",") else word
    if read_number(bare) is not none {
      pieces.push(bare)
    } else {
      for cell in bare.split(',') { pieces += split_at_marks(cell) }
    }
  }

  pieces
}

fn is_beside_a_number(letter: Char) -> Bool {
  (is_between_cells(letter) and letter != ',')
    or letter is '$' | '€' | '£' | '\u{a0}' | '\u{2000}'..='\u{200a}'
}

// Splits "share:" and "99.95/100.05", but not a date, a time or a negative number.
fn split_at_marks(cell: Str) -> List<Text> {
  is_date = cell.bytes.first()?.is_digit() == true and not cell.has('.')
  if is_date or cell.starts_with("-") or is_empty_cell(cell) { return [cell] }
  cut_at(cell, letter => letter is '/' | ':' | '-')
}
