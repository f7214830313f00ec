import ../quote_table { read }

const two_expiries = """
  expiry,type,strike,bid,ask
  2027-03-19,call,95,8.70,8.90
  2027-12-17,call,105,9.10,9.30
  """

test "a table with two expiries is refused at the row that differs" {
  reading = read(two_expiries)
  expect reading.problems.map(it => it.line) == [3] and reading.chain() is none
  message = reading.problems[0].message
  expect message.contains("2027-03-19") and message.contains("2027-12-17")
  expect message.contains("Keep one")
}

// Those with the same `date` are the same text but for case. An empty cell has none.
table Expiry  | cell: Str    | date: Int? {
  march       | "März-27"    | 1
  march_upper | "MÄRZ-27"    | 1
  march_iso   | "2027-03-19" | 2
  december    | "Dec"        | 3
  empty       | ""           | none
  dash        | "-"          | none
}

type DatedRow { expiry: Expiry, has_market: Bool }
type Place = Int where 0 <= it <= 4

fn with_column(heading: Str, place: Place, rows: [DatedRow], separator: Str) -> Text {
  var lines = List<List<Text>>()
  lines.push(["type", "strike", "bid", "ask"])
  lines[0].insert(place, heading)
  for at, row in rows {
    var cells: List<Text> = ["call", "{90 + at}", "0", if row.has_market { "2" } else { "0" }]
    cells.insert(
      place,
      if row.expiry == :empty and separator == " " { "-" } else { row.expiry.cell },
    )
    lines.push(cells)
  }

  lines.map(cells => cells.join(separator)).join("\n")
}

type FewRows = List<DatedRow> where it.size <= 6

test "a table is used just when its expiries agree" (rows: FewRows, place: Place) {
  separator = each(",", "\t", " ")
  reading = read(with_column(each("expiry", "Expiration", "EXP"), place, rows, separator))
  dates = rows.filter_map(row => row.expiry.date)
  if dates.all(date => date == dates[0]) {
    expect reading == read(with_column("note", place, rows, separator))
    expect rows.is_empty() or reading.problems.is_empty()
  } else {
    differs = rows.find_where(row => row.expiry.date is some(date) and date != dates[0])
      else panic("one differs")
    first = rows.first_where(row => row.expiry.date is not none) else panic("one has a date")
    expect reading.problems.map(it => it.line) == [differs + 2] and reading.chain() is none
    message = reading.problems[0].message
    expect message.contains(first.expiry.cell) and message.contains(rows[differs].expiry.cell)
  }
}

test "a strike that comes again under a second expiry is told about the expiry, once" {
  reading = read(two_expiries.replace("105", "95"))
  expect reading.problems == read(two_expiries).problems and reading.problems.size == 1
}

test "a column of expiries on each side of the strike has to agree too" {
  (put_expiry, lines): (Text, List<Int>) = each(("mar", []), ("Dec", [2]))
  text = "Exp,Bid,Ask,Strike,Bid,Ask,Exp\nMar,8.70,8.90,95,3.73,3.87,{put_expiry}"
  expect read(text).problems.map(it => it.line) == lines
}

test "columns with different headings may write one expiry in different ways" {
  text = "expiry,exp,type,strike,bid,ask\n2027-03-19,69d,call,95,8.70,8.90"
  expect read(text).chain()?.quotes.size == 1
}

test "expiries under any other heading aren't noticed" {
  expect read(two_expiries.replace("expiry", each("date", "expiry date"))).chain()?.quotes.size == 2
}
