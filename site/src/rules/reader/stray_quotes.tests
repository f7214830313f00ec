// Rows of quotes that stand where a title might.
import ../helpers { from_spreadsheet }
import ../money
import ../quote_table { read }

fn lines_refused(text: Str) -> List<Int> { read(text).problems.map(it => it.line) }

test "an option's row above the headings is refused, though its cells have spaces between them" {
  expect lines_refused("call 90 12.05 12.35\n{from_spreadsheet}") == [1]
}

test "a misspelled row for the share is told how it should be written" {
  text = each("Shares 99.95 100.05", "share: 99.95 100.05") + "\n{from_spreadsheet}"
  expect read(text).problems.map(it => "{it.line}: {it.message}")
    == ["1: Give the share’s bid and then its ask, as in “share 99.95 100.05”."]
}

test "a title with numbers in it is passed over" {
  reading =
    read(each("Share price 100", "XYZ options 19 March 2027, spot 100") + "\n{from_spreadsheet}")
  expect reading == read(from_spreadsheet) and reading.chain()?.quotes.size == 4
}

type Separator = space | tab | comma | comma_and_space | semicolon | bar | quoted | hard_space

table Separator.between(self) -> Str {
  :space           => " "
  :tab             => "\t"
  :comma           => ","
  :comma_and_space => ", "
  :semicolon       => ";"
  :bar             => " | "
  :quoted          => `","`
  :hard_space      => "\u{a0}"
}

// The cells are given with spaces between them.
fn Separator.join(self, cells: Str) -> Text {
  joined = cells.replace(" ", @between())
  if self == :quoted { "\"{joined}\"" } else { joined }
}

// Each has a $95 call, under headings.
table Layout | headings: Str                              | row: Str {
  wide       | "strike call_bid call_ask put_bid put_ask" | "STRIKE BID ASK - -"
  tall       | "type strike bid ask"                      | "call STRIKE BID ASK"
  reordered  | "ask bid type strike"                      | "ASK BID c STRIKE"
  two_sided  | "bid ask strike bid ask"                   | "BID ASK STRIKE - -"
  named      | "symbol strike type bid ask"               | "XYZ STRIKE call BID ASK"
}

fn filled(row: Str, strike: Str, bid: Str, ask: Str) -> Text {
  row.replace("STRIKE", strike).replace("BID", bid).replace("ASK", ask)
}

type Pasted { layout: Layout, separator: Separator, has_title: Bool }

fn Pasted.lines(self) -> List<Text> {
  rows: List<Text> = [@layout.headings, filled(@layout.row, "95", "8.70", "8.90")]
  title: List<Text> = if @has_title { ["XYZ options"] } else { [] }
  title + rows.map(row => @separator.join(row))
}

// Returns the table with one more line, at each place in turn. A spreadsheet pads a line that was
// typed into its first cell, so that's tried too.
fn Pasted.with_line(self, line: Str) -> List<Text> {
  padding = @separator.between().repeat(@layout.headings.words().list().size - 1)
  lines = @lines()
  var tables = List<Text>()
  for added in ["{line}", "{line}{padding}"] {
    for at in 0..=lines.size {
      tables.push((lines[..at] + [added] + lines[at..]).join("\n"))
    }
  }

  tables
}

type Dollars = Int where 100 <= it <= 1_500
type Notation = whole | cents | dollar_sign

fn Notation.write(self, dollars: Int) -> Text {
  match self {
    :whole => "{dollars}"
    :cents => "{dollars}.00"
    :dollar_sign => money.exact(dollars * 100)
  }
}

type Added {
  layout: Layout,
  separator: Separator,
  strike: Dollars,
  bid: Dollars,
  notation: Notation,
}

fn Added.written(self, row: Str) -> Text {
  (strike, bid, ask) = ("{@strike}", @notation.write(@bid), @notation.write(@bid + 1))
  @separator.join(filled(row, strike, bid, ask))
}

test "a table is never used without an option that's written in it" (pasted: Pasted, added: Added) {
  row = added.written(added.layout.row)
  for text in pasted.with_line(row) {
    reading = read(text)
    expect not reading.problems.is_empty() or reading.quotes.size > 1
  }
}

test "a table is never used without a share that's written in it" (pasted: Pasted, added: Added) {
  name = each("share", "Shares", "STOCKS", "share:", "XYZ stock", "Share price")
  row = added.written("{name} {each("BID ASK", "bid BID ask ASK")}")
  for text in pasted.with_line(row) {
    reading = read(text)
    expect not reading.problems.is_empty() or reading.share?.bid == added.bid * 100
  }
}

test "a row that fits the headings is never a title, whatever stands between its numbers" {
  (top, row) = ("bid venue ask size type strike", "8 CBOE 9 many call 95")
  known = Separator.all.filter(it => it != :hard_space)
  (own, rest) = (each(known), each(known))
  text = [own.join(row), rest.join(top), rest.join(row.replace("95", "90"))].join("\n")
  expect not lines_refused(text).is_empty()
}

test "a row is never a title for being oddly written, or for having a mistake" {
  row = each(
    "call 90 12.05/12.35",
    "call 90 12.055 12.355",
    "call 90 - 12.35",
    "call 90 0 0",
    "90 call 12,05 12,35",
    "90 12.05 - - -",
    "90,120,125,110,115",
    "2027-03-19 90 €12.05 €12.35",
    "XYZ 90 12 12.35",
    "XYZ 90 12 13 2 3",
    "Shares 99.95-100.05",
    "Spot 99.95 100.05",
  )
  expect lines_refused("XYZ options\n{row}\n{from_spreadsheet}") == [2]
}

test "a real title is passed over, above the headings or among the rows" {
  title = each(
    "XYZ options, March 19, 2027, 90 days",
    "March 19, 2027 calls and puts",
    "Expires March 19, 2027, 100 shares per lot",
    "Calls and puts 2027-03-19 10:30:15",
    "19/03/2027",
    "19.03.2027",
    "2027年3月19日",
    "S&P 500 19 March 2027, spot 4,500.25",
    "XYZ 100.00 -0.50 (-0.50%)",
    "Spot 100.00, rate 0.05, volume 1,200,000",
    "Spot 100.00, 90 days",
    "Share price 99,95",
    "Share price 100, 19 March 2027",
    "Shares in a lot: 100",
    "Strikes 95, 100, 105",
  )
  expect read(each("{title}\n{from_spreadsheet}", "{from_spreadsheet}\n{title}\t\t\t\t"))
    == read(from_spreadsheet)
}

test "a row that misses the columns of prices is refused, but one that lists nothing isn't" {
  (row, lines): (Text, List<Int>) = each(
    ("call,90,12.05,12.35,,", [2]),
    ("Shares,99.95,,100.05,,", [2]),
    ("12.05,12.35,call,90,,", []),
    ("12.05,12.35,call,,0.00,0.00", []),
    ("Total 1200,300,,,,", []),
  )
  expect lines_refused("last,close,type,strike,bid,ask\n{row}\n1,2,call,95,8.70,8.90") == lines
}

test "a row that lists an option isn't passed over above the headings, for all its zeros" {
  text = "70 0 0.05 0 0\nstrike call_bid call_ask put_bid put_ask\n95 7.10 7.30 2 2.25"
  expect read(text).problems.map(it => it.line) == [2]
}
