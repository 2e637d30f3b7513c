// Dollars and percentages: reading them as people type them, and writing them out.

pub type Money = Decimal(2)
pub type Percent = Decimal(2)

// This is far above any real policy, and keeps the figures short enough for the page.
pub const largest_sample: Money = 999_999_999.99

pub type Sample = Money where 0 < it <= largest_sample

// Reads an amount such as "$250,000" or "99.5".
pub fn read_sample(typed: Str) -> Sample? {
  trimmed = typed.trim()
  digits = try plain_digits(trimmed.strip_prefix("$") else trimmed)

  // Someone who types "500.000" doesn't mean 500.
  if digits.cut('.').1 is some(cents) and cents.size > 2 { return none }
  amount = try Money.read(digits)
  if 0 < amount <= largest_sample { amount } else { none }
}

// Reads a share such as "25" or "33.33%", which has to be above 0 and at most 100.
pub fn read_percent(typed: Str) -> Percent? {
  claim if result is some(percent) { 0 < percent <= 100 }

  trimmed = typed.trim()
  percent = try Percent.read(try plain_digits(trimmed.strip_suffix("%") else trimmed))
  if 0 < percent <= 100 { percent } else { none }
}

// Takes the commas out of a number, and refuses a sign or an exponent.
fn plain_digits(typed: Str) -> Text? {
  text = typed.trim()
  (whole, fraction) = text.cut('.')
  if not is_grouped_in_thousands(whole) or not is_digits(fraction else "") { return none }
  text.replace(",", "")
}

// Someone who types "12,50" doesn't mean 1,250, so a comma counts only between thousands.
fn is_grouped_in_thousands(whole: Str) -> Bool {
  (first, some(rest)) = whole.cut(',') else return is_digits(whole)
  starts_well = 1 <= first.size <= 3 and is_digits(first) and not first.starts_with("0")
  starts_well and rest.split(',').all(group => group.size == 3 and is_digits(group))
}

fn is_digits(text: Str) -> Bool { text.bytes.all(byte => byte.is_digit()) }

pub fn money_digits(amount: Money) -> Text { amount.text().with_commas() }

pub fn dollars(amount: Money) -> Text { "${money_digits(amount)}" }

pub fn percent_digits(percent: Percent) -> Text { percent.text().without_trailing_zeros() }

pub fn percent_text(percent: Percent) -> Text { "{percent_digits(percent)}%" }

pub spec fn is_within_a_cent(part: Money, amount: Money, weight: Int, whole: Int) -> Bool {
  -whole < part.units * whole - amount.units * weight < whole
}

// Divides an amount in proportion to the weights. The odd cents go to the parts that rounding down
// cost the most, and on a tie to the earliest.
pub fn divide(amount: Money, weights: [Int]) -> List<Money> {
  proved require amount >= 0 and weights.size > 0 and every weight in weights { weight > 0 }
  claim result.size == weights.size
  claim result.sum(part => part.units) == amount.units
  claim every part in result { part >= 0 }
  claim every at, part in result { is_within_a_cent(part, amount, weights[at], weights.sum()) }

  amount.split_by_weights(weights) else panic("the weights are positive")
}

pub fn divide_equally(amount: Money, count: Size) -> List<Money> {
  proved require amount >= 0 and count > 0
  claim result.size == count
  claim result.sum(part => part.units) == amount.units
  claim every part in result { part >= 0 and is_within_a_cent(part, amount, 1, count) }

  divide(amount, List.filled(count, 1))
}
