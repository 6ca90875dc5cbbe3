fn retyped(text: Str) -> Text? { read_accuracy(text).map(accuracy_text) }

test "an accuracy is read with or without its sign" {
  expect retyped(each("2", "2%", " 2.00 % ", "2\u{a0}%")) == "2%"
  expect retyped("0.25%") == "0.25%" and retyped("100") == "100%" and retyped("0") == "0%"
  expect retyped(each("", "  ")) is none
}

test "anything but 0 to 100 with two decimals is refused" {
  text = each("-1", "2,5", "0.125", "100.01", "2.000", "1,000", "%", "2%%", "%2", "two", "1e1")
  expect read_accuracy(text) fails Mistake.bad_accuracy
}

test "an accuracy that's shown reads back the same" (accuracy: Accuracy) {
  expect read_accuracy(accuracy_text(accuracy)) == accuracy
}

test "a margin is rounded down to four decimals, even for the largest reading" {
  expect units_text(margin_of(97.9999, 2)) == "1.9599"
  expect margin_of(0.0049, 2) == 0
  expect units_text(margin_of(99_999_999_999.9999, 100)) == "99,999,999,999.9999"
  expect units_text(margin_of(99_999_999_999.9999, 99.99)) == "99,989,999,999.9999"
}
