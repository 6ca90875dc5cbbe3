fn retyped(text: Str) -> Text? { read_amount(text).map(amount => units_text(amount.units)) }

test "amounts are read as people write them" {
  expect retyped("1250") == "1,250"
  expect retyped(" 1,250.50 ") == "1,250.5"
  expect retyped(".75") == "0.75"
  expect retyped("12.") == "12"
  expect retyped("0") == "0"
  expect retyped("007") == "7"
  expect retyped("0.000100") == "0.0001"
  expect retyped("99,999,999,999.9999") == "99,999,999,999.9999"
  expect retyped("  ") is none
}

test "text that isn't a number is refused" {
  expect read_amount(
    each("ten", ".", ",", "1.2.3", "1e3", "12 kg", "1.2,5")
  ) fails Mistake.not_a_number
  expect read_amount(each("-4", "−4")) fails Mistake.negative
}

test "nothing is rounded or guessed at" {
  expect read_amount(each("1,5", "0,125", "1234,567", ",500", "1,")) fails Mistake.unclear_comma
  expect read_amount("0.00001") fails Mistake.too_precise
  expect read_amount(each("100000000000", "99999999999999999999999")) fails Mistake.too_large
}

test "an amount that's shown reads back the same" (amount: Amount) {
  expect read_amount(units_text(amount.units)) == amount
}
