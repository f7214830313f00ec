// Rows of quotes that stand where a title might.
import ./helpers { table_b }
import ./quote_table { read }

fn lines_refused(text: Str) -> List<Int> { read(text).problems.map(it => it.line) }

test "an option's row above the headings is refused, though its cells have spaces between them" {
  expect lines_refused("call 90 12.05 12.35\n{table_b}") == [1]
}

test "a misspelled row for the share is told how it should be written" {
  text = each("Shares 99.95 100.05", "share: 99.95 100.05") + "\n{table_b}"
  expect read(text).problems.map(it => "{it.line}: {it.message}")
    == ["1: Give the share’s bid and then its ask, as in “share 99.95 100.05”."]
}

test "a title with numbers in it is passed over" {
  reading = read(each("Share price 100", "XYZ options 19 March 2027, spot 100") + "\n{table_b}")
  expect reading == read(table_b) and reading.chain()?.quotes.size == 4
}
