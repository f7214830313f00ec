// Works out which column of a pasted table holds what.
import ./quotes { Kind }

// Where the bid and the ask of one option are. With no `kind`, each row says which it is.
pub data PriceColumns { kind: Kind?, bid: Size, ask: Size }
pub data Columns { count: Size, strike: Size, kind: Size?, prices: List<PriceColumns> }

type Heading = strike | kind | bid(Kind?) | ask(Kind?) | other

pub fn read_kind(cell: Str) -> Kind? {
  match cell.lower_ascii() {
    "c" | "call" | "calls" => some(:call)
    "p" | "put" | "puts" => some(:put)
    else => none
  }
}

pub fn is_left_out(cell: Str) -> Bool {
  cell.lower_ascii() is "" | "-" | "--" | "–" | "—" | "n/a"
}

// Returns none unless the headings name one strike, and a bid and an ask to go with it.
// `titles` has any rows above them.
pub fn from_headings(cells: [Text], titles: [List<Text>]) -> Columns? {
  headings = cells.map(cell => read_heading(cell))
  if headings.count(it => it == :bid(none)) != 2 { return arrange(headings) }
  arrange(with_sides(headings, try headings.find(:strike), try kind_on_the_left(titles)))
}

// Guesses the columns of a table that has no headings, from its first row.
pub fn from_first_row(cells: [Text]) -> Columns? {
  match (cells.size, cells.find_where(cell => read_kind(cell) is not none)) {
    (5, none) => arrange([:strike, :bid(:call), :ask(:call), :bid(:put), :ask(:put)])
    (4, some(0)) => arrange([:kind, :strike, :bid(none), :ask(none)])
    (4, some(1)) => arrange([:strike, :kind, :bid(none), :ask(none)])
    else => none
  }
}

fn read_heading(cell: Str) -> Heading {
  var name = cell.lower_ascii()
  kind = Kind.all.first_where(it => name.contains(it.name))
  is_both = Kind.all.all(it => name.contains(it.name))
  for noise in [" ", "_", "-", "price", "option", "calls", "call", "puts", "put"] {
    name = name.replace(noise, "")
  }

  match name {
    "strike" | "k" => :strike
    "type" | "kind" | "right" | "c/p" => :kind
    "bid" => :bid(kind)
    "ask" | "offer" => :ask(kind)
    else => if is_both { :kind } else { :other }
  }
}

fn arrange(headings: [Heading]) -> Columns? {
  strike = try headings.find(:strike)
  if headings.any(it => it != :other and headings.count(same => same == it) > 1) { return none }

  kind = headings.find(:kind)
  price_kinds: List<Kind?> = if kind is none { [:call, :put] } else { [none] }
  var prices = List<PriceColumns>()
  for price_kind in price_kinds {
    (bid, ask) = (headings.find(:bid(price_kind)), headings.find(:ask(price_kind)))
    if bid is none and ask is none { continue }
    prices.push(PriceColumns { kind: price_kind, bid: try bid, ask: try ask })
  }

  // A bid or an ask that's left over belongs to some option, and there's no telling which.
  named = headings.count(it => it is :bid(_) | :ask(_))
  if prices.is_empty() or named != 2 * prices.size { return none }
  Columns { count: headings.size, strike, kind, prices }
}

// An exchange prints its calls to the left of the strike and its puts to the right, under the same
// headings, unless its titles say otherwise. Returns none if they leave that in doubt.
fn kind_on_the_left(titles: [List<Text>]) -> Kind? {
  if titles.last_where(row => is_over_the_sides(row)) is some(row) { return kinds_in(row)[0] }
  is_usual = titles.all(row => kinds_in(row) is [] | [:call, :put])
  if is_usual { some(:call) } else { none }
}

// Each kind has a title of its own, as they don't in "Puts and calls".
fn is_over_the_sides(row: [Text]) -> Bool {
  kinds_in(row).size == 2 and row.all(cell => {
    kinds_in([cell]).size < 2 and cell.lower_ascii() is not "and" | "or" | "&" | "/"
  })
}

// The kinds that a row names, from left to right. One that's named again and again counts once.
fn kinds_in(row: [Text]) -> List<Kind> {
  var kinds = List<Kind>()
  for cell in row {
    letters = cell.lower_ascii().bytes.map(byte => if byte is 'a'..='z' { byte } else { ' ' })
    for word in letters.utf8_lossy().words() {
      // A lone letter only counts if it's the whole cell, so that "S&P" isn't a put.
      if word.size == 1 and cell.size > 1 { continue }
      if read_kind(word) is some(kind) and kinds.last() != kind { kinds.push(kind) }
    }
  }

  kinds
}

fn with_sides(headings: [Heading], strike: Size, left: Kind) -> List<Heading> {
  right = if left == :call { Kind.put } else { Kind.call }
  List.filled_by(headings.size, at => {
    kind = if at < strike { left } else { right }
    match headings[at] {
      :bid(none) => Heading.bid(kind)
      :ask(none) => Heading.ask(kind)
      else => headings[at]
    }
  })
}
