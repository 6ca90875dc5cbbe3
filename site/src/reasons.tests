import ./rules/sheet { read_sheet }
import ./rules/sketch { Meters, Sketch, dairy, sheet_at }
import ./rules/amount { Exact }

fn explanation(rows: Str, flow: Size) -> List<Text> {
  study = Study(read_sheet(rows))
  [verdict(study, flow)] + reasons_for(study, flow).map(it => copy it.text)
}

test "a deduction shows its sum, in typed figures alone" {
  expect explanation("In,A,10\nA,Leak,1\nA,B\nA,C\nB,C\nC,Out", 5)
    == ["It has to be 9.", "To balance A, B and C, it takes out exactly 10 − 1 = 9."]
  expect explanation("In,A\nRain,A,2\nA,Out,7", 0)[1]
    == "To balance A, it brings in exactly 7 − 2 = 5."
}

test "a zero is explained by there being nothing left" {
  expect explanation("In,A,4\nA,X,4\nA,Y\nA,Z", 2)
    == ["It has to be 0.", "To balance A, it takes out at most 4 − 4 = 0."]
}

test "each end of a range has its own reason" {
  expect explanation("In,A,10\nA,B\nA,Out\nRain,B\nB,Out,3", 2) == [
    "It could be 7 to 10.",
    "To balance A and B, it takes out at least 10 − 3 = 7.",
    "To balance A, it takes out at most 10 − 0 = 10.",
  ]
}

test "a typed figure gets a second opinion from the others" {
  expect explanation("In,A,5\nA,Out,5", 0) == ["You typed 5. The other figures confirm it."]
  expect explanation("In,A,5\nA,Out,2\nA,Air", 0)[0].ends_with("since they allow 2 or more.")
  expect explanation("In,A,1\nA,Out,2\nA,Air", 0)[0].ends_with("would make it 2 or more.")

  slip = "In,A,10\nA,B,100\nB,Out,10"
  expect explanation(slip, 1) == ["You typed 100. The other figures would make it 10."]
  expect explanation(slip, 0)[0].ends_with("alone wouldn't settle the figures around it.")
}

test "every flow can be explained, by sums that are right and use no disputed figure" (
  sketch: Sketch,
  meters: Meters,
) {
  check_reasons(Study(sketch.diagram()))
  check_reasons(Study(sketch.diagram_with(meters)))
}

fn check_reasons(study: Study) {
  for flow, finding in study.findings {
    expect verdict(study, flow).starts_with("You typed") == (finding.figure is :typed(_))
    reasons = reasons_for(study, flow)
    expect finding.status != :deduced or not reasons.is_empty()
    for given in reasons {
      sum = given.text.words().list().reversed()
      expected = match sum {
        [_, "=", margins, "+", taken, "−", whole, ..] =>
          units_in(whole) - units_in(taken) + units_in(margins)
        [_, "=", margins, "−", taken, "−", whole, ..] =>
          units_in(whole) - units_in(taken) - units_in(margins)
        [_, "=", taken, "−", whole, ..] => units_in(whole) - units_in(taken)
        else => panic("a reason ends with a sum")
      }

      expect units_in(sum[0][..sum[0].size - 1]) == expected
      cited = study.flows_across(given.group, :enters) + study.flows_across(given.group, :leaves)
      expect cited.all(it => it.status != :disputed and it.status != :on_hold)
    }
  }
}

// A total may be larger than any amount that can be typed.
fn units_in(text: Str) -> Int {
  Exact.read(text.replace(",", ""))?.units else panic("it's a number")
}

fn explanation_at_two_percent(rows: Str, flow: Size) -> List<Text> {
  study = Study(sheet_at(2, rows))
  [verdict(study, flow)] + reasons_for(study, flow).map(it => copy it.text)
}

test "a range's sums count the margins" {
  expect explanation_at_two_percent("Well,Tank,100\nTank,Hall,97\nHall,Drain", 2)[1..] == [
    "To balance Tank and Hall within margins of 2, it takes out at least 100 − 0 − 2 = 98.",
    "To balance Hall within margins of 1.94, it takes out at most 97 − 0 + 1.94 = 98.94.",
  ]
}

test "a deduced amount's sum has the readings as typed" {
  expect explanation_at_two_percent("Well,Tank,100\nTank,Hall,99\nHall,Drain", 2)[1..]
    == ["To balance Hall, it takes out exactly 99 − 0 = 99."]
}

test "a deduced amount is given with its range, if that's wider than one value" {
  expect explanation_at_two_percent("Well,Tank,100\nTank,Hall,99\nHall,Drain", 2)[0]
    == "The readings make it 99. Within their margins, it could be 98 to 100.98."
  expect explanation_at_two_percent(dairy, 10)[0]
    == "The readings make it 130. Within their margins, it could be 0 to 292.2."
  expect explanation_at_two_percent(dairy, 15)[0]
    == "The readings make it 1,340. Within their margins, it could be 1,287.2 to 1,352.8."
  expect explanation_at_two_percent("Well,Tank,0\nTank,Drain", 1)[0] == "It has to be 0."
}

test "a blank says why it wasn't filled with what the readings would make it" {
  expect explanation_at_two_percent("Well,Tank,100\nTank,Hall,97\nHall,Drain", 2)[0]
    == "It could be 98 to 98.94. The readings as typed would make it 97, but then a metering gap couldn't balance."
}

test "a second opinion allows for the other figures' margins" {
  expect explanation_at_two_percent("Well,Tank,102\nTank,Drain,98", 0) == [
    "You typed 102. The other figures would make it 98, or 96.04 to 99.96 within their margins.",
  ]
}
