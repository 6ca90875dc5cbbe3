// Amounts are exact decimals, so that 0.1 and 0.2 balance 0.3. The solver adds them up as whole
// numbers of units, where a unit is the last decimal place.

const decimal_places = 4
const units_in_one = 10_000
const amount_limit = 100_000_000_000

pub type Exact = Decimal(4)
pub type Amount = Exact where 0 <= it < amount_limit

pub table Mistake | message: Str {
  not_a_number    | "Type a number, such as 1,250 or 0.75."
  negative        | "An amount can't be negative. Draw the flow the other way instead."
  unclear_comma   | "Use a point for decimals. A comma only separates thousands."
  too_precise     | "An amount can have up to 4 decimals. Try a smaller unit."
  too_large       | "An amount has to be under 100 billion. Try a larger unit."
  bad_accuracy    | "An accuracy is from 0 to 100%, with up to 2 decimals after a point, as in 0.25%."
}

// Reads what someone typed, where nothing at all means a blank. Text that would have to be rounded
// or guessed at is refused, since a typed amount is never altered.
pub fn read_amount(typed: Str) -> Amount? {
  claim if succeeds { (result is none) == typed.trim().is_empty() }
  claim if succeeds and result is some(amount) { spells(typed.trim(), amount.units) }

  text = typed.trim()
  if text.is_empty() { return none }
  if text.starts_with("-") or text.starts_with("−") { fail Mistake.negative }

  (grouped, after_point) = text.cut('.')
  whole = grouped.replace(",", "")
  fraction = after_point else ""
  if not is_digits(whole + fraction) { fail Mistake.not_a_number }
  if not has_clear_commas(grouped) { fail Mistake.unclear_comma }

  parts = units_after_point(fraction) else fail Mistake.too_precise
  ones = number_in(whole) else fail Mistake.too_large
  if ones >= amount_limit { fail Mistake.too_large }
  some(Exact.units(ones * units_in_one + parts))
}

// It's none if the digits after the point don't come to a whole number of units.
fn units_after_point(fraction: Str) -> Int? {
  claim if result is some(units) {
    0 <= units < 10_000 and units * pow10(fraction.size) == value_of_digits(fraction, 10) * 10_000
  }

  decimals = without_trailing_zeros(fraction)
  if decimals.size > decimal_places { return none }
  (try number_in(decimals)) * [10_000, 1000, 100, 10, 1][decimals.size]
}

fn number_in(digits: Str) -> Int? {
  claim if result is some(number) {
    number == value_of_digits(digits, 10) and 0 <= number < pow10(digits.size)
  }

  if digits.is_empty() { some(0) } else { digits.parse_digits(10) }
}

// Whether the digits, without their commas, stand for exactly this many ten-thousandths.
pub spec fn spells(text: Str, units: Int) -> Bool {
  (whole, after_point) = text.cut('.')
  fraction = after_point else ""
  units / 10_000 == value_of_digits(whole.replace(",", ""), 10)
    and units % 10_000 * pow10(fraction.size) == value_of_digits(fraction, 10) * 10_000
}

pub fn is_digits(text: Str) -> Bool {
  not text.is_empty() and text.bytes.all(byte => byte.is_digit())
}

// Whoever types "1,5" or "0,125" means a decimal comma, which mustn't be read as a thousands mark.
fn has_clear_commas(whole: Str) -> Bool {
  (first, some(rest)) = whole.cut(',') else return true
  1 <= first.size <= 3 and first[0] != '0' and rest.split(',').list().all(group => group.size == 3)
}

spec fn is_same_fraction(short: [u8], long: [u8]) -> Bool {
  short.size <= long.size
    and value_of_digits(long, 10) == value_of_digits(short, 10) * pow10(long.size - short.size)
}

fn without_trailing_zeros(digits: Str) -> Str {
  claim is_same_fraction(result, digits)

  var kept = digits
  while kept.strip_suffix("0") is some(shorter) { kept = shorter }

  kept
}

// Writes a number of units in full, as in "1,250.5". No amount on the page is rounded.
pub fn units_text(units: Int) -> Text {
  require units >= 0

  whole = (units / units_in_one).with_commas()
  fraction = (units % units_in_one).zero_pad(decimal_places)
  decimals = without_trailing_zeros(fraction)
  if decimals.is_empty() { whole } else { "{whole}.{decimals}" }
}
