// How far a meter's reading may be from the truth, as a percentage of that reading.
import unicode
import ./amount { Amount, Mistake, read_amount, spells, units_text }

pub type Percent = Decimal(2)
pub type Accuracy = Percent where 0 <= it <= 100

// Reads what someone typed, with or without its % sign. Nothing at all means that there's none.
pub fn read_accuracy(typed: Str) -> Accuracy? {
  claim if succeeds { (result is none) == typed.trim().is_empty() }
  claim if succeeds and result is some(accuracy) { spells_percent(typed, accuracy) }

  if typed.trim().is_empty() { return none }
  digits = without_sign(typed)
  read = read_amount(digits) catch _ { fail Mistake.bad_accuracy }
  number = read else fail Mistake.bad_accuracy
  decimals = digits.trim().cut('.').1 else ""
  if number > 100 or decimals.size > 2 or number.units % 100 != 0 { fail Mistake.bad_accuracy }
  some(Percent.units(number.units / 100))
}

fn without_sign(typed: Str) -> Str { unicode.trim(typed.trim().strip_suffix("%") else typed) }

pub spec fn spells_percent(typed: Str, accuracy: Accuracy) -> Bool {
  spells(without_sign(typed).trim(), accuracy.units * 100)
}

pub fn accuracy_text(accuracy: Accuracy) -> Text { "{units_text(accuracy.units * 100)}%" }

// How many units the truth may lie to either side of a reading.
pub fn margin_of(reading: Amount, accuracy: Accuracy) -> Int {
  claim result == reading.units * accuracy.units / 10_000
  claim 0 <= result <= reading.units

  // The product of the largest reading and the largest accuracy wouldn't fit in an Int.
  Int(i128(reading.units) * accuracy.units / 10_000)
}
