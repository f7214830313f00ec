// Works out which column of a pasted table holds what.
import ../money
import ../quotes { Kind }
import ./vocabulary { read_kind }

// Where the bid and the ask of one option are. With no `kind`, each row says which it is.
pub data PriceColumns { kind: Kind?, bid: Size, ask: Size }

// `expiries` has the columns under each heading for an expiry, which may be on both sides.
pub data Columns {
  count: Size,
  strike: Size,
  kind: Size?,
  prices: List<PriceColumns>,
  expiries: List<List<Size>> = [],
}

type Heading = strike | kind | bid(Kind?) | ask(Kind?) | other

// The headings have a bid twice, and don't say which is the call's.
pub fn leave_sides_open(cells: [Text]) -> Bool {
  cells.count(cell => read_heading(cell) == :bid(none)) == 2
}

// Returns none unless the headings name one strike, and a bid and an ask to go with it. `left` is
// the kind that's left of the strike, if they leave that open.
pub fn from_headings(cells: [Text], left: Kind) -> Columns? {
  var headings = cells.map(cell => read_heading(cell))
  if leave_sides_open(cells) {
    headings = with_sides(headings, try headings.find(:strike), left)
  }

  columns = try arrange(headings)
  expiries = ["expiry", "expiration", "exp"].map(name => columns_headed(name, cells))
  Columns { ..columns, expiries }
}

fn columns_headed(name: Str, cells: [Text]) -> List<Size> {
  var found = List<Size>()
  for at, cell in cells {
    if cell.equals_no_case_ascii(name) { found.push(at) }
  }

  found
}

// Guesses the columns of a table that has no headings, from its first row. One price is enough,
// since that row's options may not be listed.
pub fn from_first_row(cells: [Text]) -> Columns? {
  if cells.all(cell => money.read_price(cell) is none) { return none }
  match (cells.size, cells.find_where(cell => read_kind(cell) is not none)) {
    (5, none) => arrange([:strike, :bid(:call), :ask(:call), :bid(:put), :ask(:put)])
    (4, some(0)) => arrange([:kind, :strike, :bid(none), :ask(none)])
    (4, some(1)) => arrange([:strike, :kind, :bid(none), :ask(none)])
    else => none
  }
}

fn read_heading(cell: Str) -> Heading {
  var name = cell.lower_ascii()
  kind = Kind.all.first_where(it => name.contains(it.name))
  is_both = Kind.all.all(it => name.contains(it.name))
  for noise in [" ", "_", "-", "price", "option", "calls", "call", "puts", "put"] {
    name = name.replace(noise, "")
  }

  match name {
    "strike" | "k" => :strike
    "type" | "kind" | "right" | "c/p" => :kind
    "bid" => :bid(kind)
    "ask" | "offer" => :ask(kind)
    else => if is_both { :kind } else { :other }
  }
}

fn arrange(headings: [Heading]) -> Columns? {
  strike = try headings.find(:strike)
  if headings.any(it => it != :other and headings.count(same => same == it) > 1) { return none }

  kind = headings.find(:kind)
  price_kinds: List<Kind?> = if kind is none { [:call, :put] } else { [none] }
  var prices = List<PriceColumns>()
  for price_kind in price_kinds {
    (bid, ask) = (headings.find(:bid(price_kind)), headings.find(:ask(price_kind)))
    if bid is none and ask is none { continue }
    prices.push(PriceColumns { kind: price_kind, bid: try bid, ask: try ask })
  }

  // A bid or an ask that's left over belongs to some option, and there's no telling which.
  named = headings.count(it => it is :bid(_) | :ask(_))
  if prices.is_empty() or named != 2 * prices.size { return none }
  Columns { count: headings.size, strike, kind, prices }
}

fn with_sides(headings: [Heading], strike: Size, left: Kind) -> List<Heading> {
  right = if left == :call { Kind.put } else { Kind.call }
  List.filled_by(headings.size, at => {
    kind = if at < strike { left } else { right }
    match headings[at] {
      :bid(none) => Heading.bid(kind)
      :ask(none) => Heading.ask(kind)
      else => headings[at]
    }
  })
}
