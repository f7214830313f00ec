// Pasted text as rows, and the two ways to cut a line.
//
// `split_cells` cuts at one separator and keeps the empty cells, so that they line up with the
// headings. `cut_at` gives bare words, for judging a line that may not be separated as the rest
// are.
import csv
import ../money { Price }
import ./vocabulary { is_empty_cell, read_kind }

// A line as it was written, and as its cells. Lines are numbered from 1.
pub data Row { line: Int, text: Text, cells: List<Text> }

pub data Problem { line: Int, message: Text }

// None stands for spaces.
pub const separators: List<csv.Separator?> = ['\t', ';', '|', ',', none]

// The shortest row of quotes has a strike, a bid and an ask.
pub const prices_in_a_quote = 3

pub fn Row.problem(self, message: Str) -> Problem { Problem { line: @line, message } }

// `name` is what a mistake calls the cell, such as "call’s bid".
pub fn Row.price(self, column: Size, name: Str) -> Price {
  cell = @cells[column]
  if is_empty_cell(cell) { fail @problem("The {name} is missing.") }
  money.read_price(cell) else {
    limit = money.dollars(money.max_price)
    fail @problem("The {name}, “{cell}”, should be from $0 to {limit} in whole cents.")
  }
}

pub fn split_rows(text: Str) -> List<Row> {
  separator = separator_of(text)
  var rows = List<Row>()
  for at, line in text.lines() {
    // This passes over blank rows, and the rule that's drawn under headings.
    if line.bytes.all(byte => " \t,;|-:=".has(byte)) { continue }
    cells = split_cells(line, separator) catch _ {
      fail Problem { line: at + 1, message: "A quotation mark is out of place." }
    }

    rows.push(Row { line: at + 1, text: line, cells })
  }

  rows
}

// Returns none for a table whose cells have only spaces between them.
fn separator_of(text: Str) -> csv.Separator? {
  if text.has('\t') { return '\t' }
  if text.has(';') { return ';' }
  if text.has('|') { return '|' }
  if text.lines().any(line => has_spaced_quote(line)) { none } else { ',' }
}

// A comma may be part of a price, so it's only the separator if no line has a quote without it.
fn has_spaced_quote(line: Str) -> Bool {
  words = line.words().list()
  prices = words.count(word => not word.ends_with(",") and money.read_price(word) is not none)
  prices >= prices_in_a_quote
}

pub fn split_cells(line: Str, separator: csv.Separator?) -> List<Text> {
  between = separator else return split_at_spaces(line)
  csv.rows(line, between).flat_map(cells => cells.map(cell => "{cell.trim()}"))
}

// A heading such as "Call bid" stays in one piece.
fn split_at_spaces(line: Str) -> List<Text> {
  var cells = List<Text>()
  for word in line.words() {
    follows_kind = cells.last() is some(last) and read_kind(last) is not none
    if follows_kind and word.lower_ascii() is "bid" | "ask" {
      cells[cells.size - 1] += word
    } else {
      cells.push(word)
    }
  }

  cells
}

// It may stand between two cells, in a table with one separator or another.
pub fn is_between_cells(letter: Char) -> Bool { letter is ';' | '|' | ',' | '"' }

// Cuts text at spaces and tabs, and at these other letters. No piece is empty.
pub fn cut_at(text: Str, is_gap: fn(Char) -> Bool) -> List<Text> {
  var spaced = ""
  for letter in text.chars {
    spaced.push_char(if is_gap(letter) { ' ' } else { letter })
  }

  spaced.words().list().map(word => "{word}")
}
