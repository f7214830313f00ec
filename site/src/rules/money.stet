// Reading and writing money. Every amount in the program is a whole number of cents.

// The limits on prices, payoffs and lots keep every total well inside an Int.
pub const max_price = 100_000_00

// The price of one share, or of an option on one share.
pub type Price = Int where 0 <= it <= max_price

// `whole` is the nearest whole number to the fraction, or the further from zero of two that tie.
pub spec fn is_rounded(whole: Int, amount: Int, divisor: Int) -> Bool {
  over = 2 * (whole * divisor - amount)
  if amount < 0 { -divisor <= over < divisor } else { -divisor < over <= divisor }
}

// Divides and rounds to the nearest whole number. A half goes away from zero, so that a line and
// its mirror image are rounded alike.
pub fn divide_rounded(amount: Int, divisor: Int) -> Int {
  require divisor > 0
  claim is_rounded(result, amount, divisor)

  size = (amount.abs() + divisor / 2) / divisor
  if amount < 0 { -size } else { size }
}

// How an amount should read, for the claims about words.
spec fn whole_dollars(cents: Int) -> [u8] {
  (if cents < 0 { "−$".bytes } else { "$".bytes }) + decimal_with_commas(cents.abs() / 100)
}

pub spec fn with_cents(cents: Int) -> [u8] {
  whole_dollars(cents)
    + ".".bytes
    + signed_decimal(cents.abs() / 10 % 10)
    + signed_decimal(cents.abs() % 10)
}

pub spec fn in_dollars(cents: Int) -> [u8] {
  if cents % 100 == 0 { whole_dollars(cents) } else { with_cents(cents) }
}

pub spec fn with_sign(cents: Int) -> [u8] {
  if cents > 0 { "+".bytes + in_dollars(cents) } else { in_dollars(cents) }
}

// Writes an amount with its cents, as in "−$1,250.00".
pub fn exact(cents: Int) -> Text {
  claim result == with_cents(cents)

  sign = if cents < 0 { "−" } else { "" }
  "{sign}${(cents.abs() / 100).with_commas()}.{(cents.abs() % 100).zero_pad(2)}"
}

// Writes an amount, and leaves out the cents if there are none.
pub fn dollars(cents: Int) -> Text {
  claim result == in_dollars(cents)

  text = exact(cents)
  text.strip_suffix(".00") else text
}

// Writes a gain or a loss, with its sign.
pub fn signed(cents: Int) -> Text {
  claim result == with_sign(cents)

  if cents > 0 { "+{dollars(cents)}" } else { dollars(cents) }
}

// Writes a round amount in few letters for an axis, as in "$250k".
pub fn brief(cents: Int) -> Text {
  for (unit, letter) in [(1_000_000_000, "B"), (1_000_000, "M"), (1_000, "k")] {
    if cents.abs() >= unit * 10_00 and cents % unit == 0 {
      return "{dollars(cents / unit)}{letter}"
    }
  }

  dollars(cents)
}

// Writes a price as a bare number, as in "1250.00".
pub fn plain(price: Int) -> Text { "{price / 100}.{(price % 100).zero_pad(2)}" }

// Reads a price as people write it, such as "4.5", "$1,250.00" or "4,50". A fraction of a cent is
// refused, since rounding it would misstate the cost.
pub fn read_price(text: Str) -> Price? {
  number = text.strip_prefix("$") else text
  (whole, fraction) = split_at_decimal_mark(number)
  if fraction.size > 2 or whole.size + fraction.size == 0 { return none }
  if whole.has(',') and not is_in_thousands(whole) { return none }
  digits = whole.replace(",", "") + fraction + "0".repeat(2 - fraction.size)
  Price.of(try digits.parse_digits(10))
}

// A number is written as a price is, but without the dollar sign.
pub fn read_hundredths(text: Str) -> Int? {
  if text.has('$') { return none }
  Int(try read_price(text.trim()))
}

pub fn read_whole(text: Str) -> Int? {
  hundredths = try read_hundredths(text)
  if hundredths % 100 == 0 { hundredths / 100 } else { none }
}

fn split_at_decimal_mark(number: Str) -> (Str, Str) {
  has_decimal_comma = not number.has('.') and not is_in_thousands(number)
  (whole, fraction) = if has_decimal_comma { number.cut(',') } else { number.cut('.') }
  (whole, fraction else "")
}

// The first group has to be as people write it, so that "0,125" isn't read as $125.
fn is_in_thousands(digits: Str) -> Bool {
  first = digits.cut(',').0
  1 <= first.size <= 3 and not first.starts_with("0") and has_commas_by_threes(digits)
}

// Each comma has three digits after it.
pub fn has_commas_by_threes(digits: Str) -> Bool {
  groups = digits.cut(',').1 else return true
  groups.split(',').list().all(group => group.size == 3)
}
