// Amounts are exact decimals, so that 0.1 and 0.2 balance 0.3. The solver adds them up as whole
// numbers of units, where a unit is the last decimal place.

const decimal_places = 4
const units_in_one = 10_000

pub type Exact = Decimal(4)
pub type Amount = Exact where 0 <= it < 100_000_000_000

pub table Mistake | message: Str {
  not_a_number    | "Type a number, such as 1,250 or 0.75."
  negative        | "An amount can't be negative. Draw the flow the other way instead."
  unclear_comma   | "Use a point for decimals. A comma only separates thousands."
  too_precise     | "An amount can have up to 4 decimals. Try a smaller unit."
  too_large       | "An amount has to be under 100 billion. Try a larger unit."
}

// Reads what someone typed, where nothing at all means a blank. Text that would have to be rounded
// or guessed at is refused, since a typed amount is never altered.
pub fn read_amount(typed: Str) -> Amount? {
  text = typed.trim()
  if text.is_empty() { return none }
  if text.starts_with("-") or text.starts_with("−") { fail Mistake.negative }

  (grouped, after_point) = text.cut('.')
  whole = grouped.replace(",", "")
  fraction = after_point else ""
  if not is_digits(whole + fraction) { fail Mistake.not_a_number }
  if not has_clear_commas(grouped) { fail Mistake.unclear_comma }

  decimals = without_trailing_zeros(fraction)
  if decimals.size > decimal_places { fail Mistake.too_precise }
  exact = Exact.read("0{whole}.{decimals.pad_end(decimal_places, '0')}") else fail Mistake.too_large
  some(Amount.of(exact) else fail Mistake.too_large)
}

pub fn is_digits(text: Str) -> Bool {
  not text.is_empty() and text.bytes.all(byte => byte.is_digit())
}

// Whoever types "1,5" or "0,125" means a decimal comma, which mustn't be read as a thousands mark.
fn has_clear_commas(whole: Str) -> Bool {
  (first, some(rest)) = whole.cut(',') else return true
  1 <= first.size <= 3 and first[0] != '0' and rest.split(',').list().all(group => group.size == 3)
}

fn without_trailing_zeros(digits: Str) -> Str {
  var kept = digits
  while kept.strip_suffix("0") is some(shorter) { kept = shorter }
  kept
}

// Writes a number of units in full, as in "1,250.5". No amount on the page is rounded.
pub fn units_text(units: Int) -> Text {
  require units >= 0

  whole = (units / units_in_one).with_commas()
  fraction = (units % units_in_one).zero_pad(decimal_places)
  decimals = without_trailing_zeros(fraction)
  if decimals.is_empty() { whole } else { "{whole}.{decimals}" }
}
