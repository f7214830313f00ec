// What one cell or one word of a pasted table may mean.
import ../money
import ../quotes { Kind }

const share_names: List<Text> = ["share", "stock"]

pub fn read_kind(cell: Str) -> Kind? {
  match cell.lower_ascii() {
    "c" | "call" | "calls" => some(:call)
    "p" | "put" | "puts" => some(:put)
    else => none
  }
}

// A dash or "n/a" stands for nothing, as a table with spaces between its cells needs something to.
pub fn is_empty_cell(cell: Str) -> Bool {
  cell.lower_ascii() is "" | "-" | "--" | "–" | "—" | "n/a"
}

pub fn is_zero(cell: Str) -> Bool { money.read_price(cell) == 0 }

// The share's row is only read under one of these names.
pub fn is_the_share(cell: Str) -> Bool { share_names.has(cell.lower_ascii()) }

// This takes the plurals too, so that a row that's named "Shares" is refused and not passed over.
pub fn resembles_the_share(word: Str) -> Bool {
  lower = word.lower_ascii()
  share_names.has(lower.strip_suffix("s") else lower)
}

pub fn mentions_the_share(line: Str) -> Bool {
  lower = line.lower_ascii()
  share_names.any(name => lower.contains(name))
}
