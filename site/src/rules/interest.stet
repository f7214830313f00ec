// How money grows between today and expiry, whether it's set aside or borrowed.
import json { Json }
import ./money { is_rounded }

const max_rate = 100_00
const max_days = 3_650

// In hundredths of a percent a year.
pub type Rate = Int where 0 <= it <= max_rate
pub const rate_hint = "Interest is from 0 to {max_rate / 100}% a year, with at most two decimals."

pub type Days = Int where 1 <= it <= max_days
pub const days_hint = "Days to expiry are a whole number from 1 to {max_days.with_commas()}."

pub data Interest { rate: Rate = 0, days: Days = 90 }
pub Interest is Json

// The growth is 1 + rate × days ÷ 365. It's kept exact by counting in parts, of which 1 has this
// many.
pub const parts_in_one = 365 * 100_00

pub fn Interest.growth_in_parts(self) -> Int { parts_in_one + @rate * @days }

spec fn nearest(amount: Int, divisor: Int) -> Int {
  require divisor > 0
  claim is_rounded(result, amount, divisor)

  size = (2 * amount.abs() + divisor) / (2 * divisor)
  if amount < 0 { -size } else { size }
}

// What an amount that's paid today comes to at expiry.
pub spec fn grown(amount: Int, terms: Interest) -> Int {
  opaque

  claim is_rounded(result, amount * (3_650_000 + terms.rate * terms.days), 3_650_000)
  claim if terms.rate == 0 or amount == 0 { result == amount }

  nearest(amount * (3_650_000 + terms.rate * terms.days), 3_650_000)
}

// What an amount that's due at expiry costs today.
pub spec fn discounted(amount: Int, terms: Interest) -> Int {
  opaque

  claim is_rounded(result, amount * 3_650_000, 3_650_000 + terms.rate * terms.days)
  claim if terms.rate == 0 or amount == 0 { result == amount }

  nearest(amount * 3_650_000, 3_650_000 + terms.rate * terms.days)
}

pub fn Interest.grow(self, amount: Int) -> Int {
  claim result == grown(amount, self)

  scaled(amount, @growth_in_parts(), parts_in_one)
}

pub fn Interest.discount(self, amount: Int) -> Int {
  claim result == discounted(amount, self)

  scaled(amount, parts_in_one, @growth_in_parts())
}

// The product may be too large for an Int, though the answer isn't.
fn scaled(amount: Int, times: Int, divisor: Int) -> Int {
  require times > 0 and divisor > 0
  claim result == nearest(amount * times, divisor)

  size = Int((2 * i128(amount.abs()) * times + divisor) / (2 * i128(divisor)))
  if amount < 0 { -size } else { size }
}

// Reads a percentage such as "5", "4,25" or "4.25%".
pub fn read_rate(text: Str) -> Rate? {
  Rate.of(try money.read_hundredths(text.trim().strip_suffix("%") else text))
}

pub fn read_days(text: Str) -> Days? { Days.of(try money.read_whole(text)) }

// Writes the rate as a bare percentage, and leaves out the decimals if there are none.
pub fn Interest.percent(self) -> Text {
  text = money.plain(@rate)
  text.strip_suffix(".00") else text
}
