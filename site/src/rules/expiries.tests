// A table's column of expiries.
import ./quote_table { read }

const table_d = """
  expiry,type,strike,bid,ask
  2027-03-19,call,95,8.70,8.90
  2027-12-17,call,105,9.10,9.30
  """

test "a table with two expiries is refused at the row that differs" {
  reading = read(table_d)
  expect reading.problems.map(it => it.line) == [3] and reading.chain() is none
  message = reading.problems[0].message
  expect message.contains("2027-03-19") and message.contains("2027-12-17")
  expect message.contains("Keep one")
}
