// Which side of the strike has the calls, where the headings don't say.
import ../helpers { named_sides, unnamed_sides }
import ../quote_table { read }
import ../quotes { Kind }

test "a title that only mentions puts before calls is refused, at its line" {
  title = each("Put call parity exercise", "Puts vs calls", "Protective put, covered call")
  reading = read("{title}\n{unnamed_sides.replace(" ", each(" ", ",", "\t"))}")
  expect reading.problems.map(it => it.line) == [1] and reading.chain() is none
}

test "a title has no say if the headings name the sides" {
  reading = read("Put call parity exercise\n{named_sides}")
  expect reading == read(named_sides) and reading.chain()?.quotes.size == 4
}

table Word | written: Str | side: Kind? {
  put      | "put"        | :put
  puts     | "PUTS"       | :put
  call     | "Call"       | :call
  calls    | "calls"      | :call
  vs       | "vs"         | none
  bid      | "bid"        | none
  options  | "options"    | none
  slash    | "/"          | none
  month    | "(Jan)"      | none
}

type Words = List<Word> where 1 <= it.size <= 4
type Titles = List<Words> where it.size <= 3

// The side that comes first, if the title is some names of one side and then some of the other.
fn side_first(title: [Word]) -> Kind? {
  first = try title[0].side
  others = title[title.count(word => word.side == first)..]
  if not others.is_empty() and others.all(word => word.side is not none and word.side != first) {
    first
  } else {
    none
  }
}

fn has_puts_before_calls(title: [Word]) -> Bool {
  at = title.find_where(word => word.side == :put) else return false
  title[at..].any(word => word.side == :call)
}

test "the puts are on the left just when a title of the two names alone says so" (titles: Titles) {
  separator = each(" ", ",", "\t", ";", "|")
  between = each(" ", ", ", separator)
  above = titles.map(title => title.map(word => word.written).join(between) + "\n").join("")
  reading = read(above + unnamed_sides.replace(" ", separator))
  call_ask = reading.chain()?.find(:call, 95_00)?.ask

  if titles.filter_map(title => side_first(title)).last() is some(left) {
    expect call_ask == if left == :call { 8_90 } else { 3_87 }
  } else if titles.find_where(title => has_puts_before_calls(title)) is some(at) {
    expect reading.problems.map(it => it.line) == [at + 1]
  } else {
    expect call_ask is none | some(8_90)
  }
}
