// Which side of the strike has the calls, where the headings don't say.
import ../helpers { call_95, named_sides, problems, put_95, unnamed_sides }
import ../quote_table { read }
import ../quotes { Kind }
import ./layout { columns_hint, sides_hint }

test "a title that only mentions puts before calls is refused, at its line" {
  title = each("Put call parity exercise", "Puts vs calls", "Protective put, covered call")
  reading = read("{title}\n{unnamed_sides.replace(" ", each(" ", ",", "\t"))}")
  expect reading.problems.map(it => it.line) == [1] and reading.chain() is none
}

test "a title has no say if the headings name the sides" {
  reading = read("Put call parity exercise\n{named_sides}")
  expect reading == read(named_sides) and reading.chain()?.quotes.size == 4
}

// A table with the same headings on each side of the strike, under these rows of titles.
fn two_sided(left: Kind, titles: [List<Text>], separator: Str) -> Text {
  (calls, puts) = ("7.10{separator}7.30", "2{separator}2.25")
  prices: List<Text> = if left == :call { [calls, "95", puts] } else { [puts, "95", calls] }
  rows = titles + [["Bid", "Ask", "Strike", "Bid", "Ask"], prices]
  rows.map(row => row.join(separator)).join("\n")
}

test "titles over the two sides are followed, unless they need the bare names" (left: Kind) {
  right = if left == :call { "put" } else { "call" }
  (before, after) = each(("", ""), ("", "s"), ("", " options"), ("XYZ ", "s (Jan)"), ("*", "s*"))
  (first, second) = ("{before}{left.name}{after}", "{before}{right}{after}".upper_ascii())
  names: List<Text> = each([first, "", "", second, ""], [first, first, "", second, second])
  note: List<List<Text>> = [[each("XYZ", "Calls and puts", "Puts & calls", "Put/call table")]]
  titles = each([names] + note, note + [names], [names] + note + note + note)
  text = two_sided(left, titles, each(",", "\t", " "))
  is_bare = before == "" and after is "" | "s"
  puts_first = titles.find_where(title => if title == names {
    left == :put
  } else {
    title[0].starts_with("Put")
  })

  if not is_bare and puts_first is some(at) {
    expect problems(text) == ["{at + 1}: {sides_hint}"]
  } else {
    expect read(text).quotes == [call_95, put_95]
  }
}

test "a title that leaves the sides in doubt never swaps them" {
  (left, title): (Kind, List<Text>) = each(
    (:call, ["XYZ puts and calls"]),
    (:put, ["XYZ puts and calls"]),
    (:call, ["", "", "", "Puts", ""]),
    (:put, ["", "", "", "Calls", ""]),
  )
  hint = if title.size == 1 { sides_hint } else { columns_hint }
  expect problems(two_sided(left, [title], each(",", "\t", " "))) == ["1: {hint}"]
}

test "sides that are in doubt are refused even if the title could pass for a row" {
  text = two_sided(:put, [["Put options", "", "100", "", ""]], ",")
  expect read(text).problems.map(it => it.line).has(2) and read(text).chain() is none
}

test "headings that name the sides are used, though earlier ones were in doubt" {
  expect read("Puts\nBid Ask Strike Bid Ask\n{named_sides}") == read(named_sides)
}

test "a title that names puts first is told how to mend it, and the mend works" (left: Kind) {
  title: List<Text> = each(["Put options", "", "", "Call options", ""], ["Put call parity"])
  mend: List<Text> = [if left == :call { "Calls Puts" } else { "Puts Calls" }]
  separator = each(",", "\t", " ")
  expect problems(two_sided(left, [["XYZ"], title], separator)) == ["2: {sides_hint}"]
  expect sides_hint.contains("“{mend[0]}”")
  expect read(two_sided(left, [["XYZ"], title, mend], separator)).quotes == [call_95, put_95]
}

test "with no title to say otherwise, the calls are on the left" {
  title = each("XYZ", "S&P output", "Calls and puts on XYZ")
  expect read(two_sided(:call, [[title]], each(",", "\t", " "))).quotes == [call_95, put_95]
}

table Word | written: Str | side: Kind? {
  put      | "put"        | :put
  puts     | "PUTS"       | :put
  call     | "Call"       | :call
  calls    | "calls"      | :call
  vs       | "vs"         | none
  bid      | "bid"        | none
  options  | "options"    | none
  slash    | "/"          | none
  month    | "(Jan)"      | none
}

type Words = List<Word> where 1 <= it.size <= 4
type Titles = List<Words> where it.size <= 3

// The side that comes first, if the title is some names of one side and then some of the other.
fn side_first(title: [Word]) -> Kind? {
  first = try title[0].side
  others = title[title.count(word => word.side == first)..]
  if not others.is_empty() and others.all(word => word.side is not none and word.side != first) {
    first
  } else {
    none
  }
}

fn has_puts_before_calls(title: [Word]) -> Bool {
  at = title.find_where(word => word.side == :put) else return false
  title[at..].any(word => word.side == :call)
}

test "the puts are on the left just when a title of the two names alone says so" (titles: Titles) {
  separator = each(" ", ",", "\t", ";", "|")
  between = each(" ", ", ", separator)
  above = titles.map(title => title.map(word => word.written).join(between) + "\n").join("")
  reading = read(above + unnamed_sides.replace(" ", separator))
  call_ask = reading.chain()?.find(:call, 95_00)?.ask

  if titles.filter_map(title => side_first(title)).last() is some(left) {
    expect call_ask == if left == :call { 8_90 } else { 3_87 }
  } else if titles.find_where(title => has_puts_before_calls(title)) is some(at) {
    expect reading.problems.map(it => it.line) == [at + 1]
  } else {
    expect call_ask is none | some(8_90)
  }
}
