// Which side of the strike has the calls, where the headings don't say.
import ./helpers { table_a, table_c }
import ./quote_table { read }

test "a title that only mentions puts before calls is refused, at its line" {
  title = each("Put call parity exercise", "Puts vs calls", "Protective put, covered call")
  reading = read("{title}\n{table_c.replace(" ", each(" ", ",", "\t"))}")
  expect reading.problems.map(it => it.line) == [1] and reading.chain() is none
}

test "a title has no say if the headings name the sides" {
  reading = read("Put call parity exercise\n{table_a}")
  expect reading == read(table_a) and reading.chain()?.quotes.size == 4
}
