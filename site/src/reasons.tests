import ./rules/sheet { read_sheet }

fn explanation(rows: Str, flow: Size) -> List<Text> {
  study = Study(read_sheet(rows))
  [verdict(study, flow)] + reasons_for(study, flow).map(it => copy it.text)
}

test "a deduction shows its sum, in typed figures alone" {
  expect explanation("In,A,10\nA,Leak,1\nA,B\nA,C\nB,C\nC,Out", 5)
    == ["It has to be 9.", "To balance A, B and C, it takes out exactly 10 − 1 = 9."]
  expect explanation("In,A\nRain,A,2\nA,Out,7", 0)[1]
    == "To balance A, it brings in exactly 7 − 2 = 5."
}

test "a zero is explained by there being nothing left" {
  expect explanation("In,A,4\nA,X,4\nA,Y\nA,Z", 2)
    == ["It has to be 0.", "To balance A, it takes out at most 4 − 4 = 0."]
}

test "each end of a range has its own reason" {
  expect explanation("In,A,10\nA,B\nA,Out\nRain,B\nB,Out,3", 2) == [
    "It could be 7 to 10.",
    "To balance A and B, it takes out at least 10 − 3 = 7.",
    "To balance A, it takes out at most 10 − 0 = 10.",
  ]
}

test "a typed figure gets a second opinion from the others" {
  expect explanation("In,A,5\nA,Out,5", 0) == ["You typed 5. The other figures confirm it."]
  expect explanation("In,A,5\nA,Out,2\nA,Air", 0)[0].ends_with("since they allow 2 or more.")
  expect explanation("In,A,1\nA,Out,2\nA,Air", 0)[0].ends_with("would make it 2 or more.")

  slip = "In,A,10\nA,B,100\nB,Out,10"
  expect explanation(slip, 1) == ["You typed 100. The other figures would make it 10."]
  expect explanation(slip, 0)[0].ends_with("alone wouldn't settle the figures around it.")
}
